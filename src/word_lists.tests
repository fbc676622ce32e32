// Scenes of keeping word lists, and of practicing on their words.
import server/scenarios
import ./samples { koch_json }
import ./scenes {
  practice_once, add_course, copy_well, enrolled, hear, log_in, sign_up, small_course, some_words,
  with_server,
}

with scenarios

test "instructors keep word lists" {
  with_server(() => {
    (path, elmer) = (add_course(small_course), log_in("elmer"))
    list = "{path}/word-lists/calls"
    expect sign_up("ann").put(list, some_words).status() == 403
    expect elmer.put("/courses/unknown/word-lists/calls", some_words).status() == 404
    expect elmer.put(list, `{"words":["km","kz"]}`).text_at("field") == "words[1]"
    expect elmer.put(list, some_words).status() == 200
    expect elmer.get(list).text_at("words.5") == "SHH"
    expect elmer.get("{path}/word-lists").json_at("word_lists")
      == `[{"name":"calls","word_count":7}]`
    expect elmer.delete(list).status() == 204
    expect elmer.delete(list).status() == 404 and elmer.get(list).status() == 404
  })
}

test "tighter spacing is tried on the words that the learner can spell" {
  with_server(() => {
    path = add_course(small_course)
    expect log_in("elmer").put("{path}/word-lists/calls", some_words).status() == 200
    ann = enrolled("ann", path)
    expect copy_well(ann, path) == "tighten_spacing"
    issued = ann.get("{path}/exercise")
    expect issued.text_at("kind") == "words"
    expect Set.of(hear(issued).words().list()) == Set.of(["KM", "MK", "KK", "MM", "KMK"])
  })
}

test "deleting a word list leaves an open exercise of its words, and later ones are groups" {
  with_server(() => {
    (path, elmer) = (add_course(koch_json), log_in("elmer"))
    list = "{path}/word-lists/calls"
    expect elmer.put(list, `{"words":["KM","MK","KK","MM","KMK"]}`).status() == 200
    ann = enrolled("ann", path)
    _ = copy_well(ann, path)
    issued = ann.get("{path}/exercise")
    expect issued.text_at("kind") == "words"
    expect elmer.delete(list).status() == 204
    expect ann.get("{path}/exercise").body == issued.body

    marked = practice_once(ann, path, heard => heard)
    expect marked.int_at("result.mistakes") == 0
    expect marked.json_at("next") == `{"action":"add_character","characters":"U"}`
    expect copy_well(ann, path) == "tighten_spacing"
    expect ann.get("{path}/exercise").text_at("kind") == "groups"
  })
}
