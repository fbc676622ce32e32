// Scenes of Japanese courses, whose voicing marks are characters of their own.
import server/scenarios
import ./scenes { add_course, enrolled, log_in, practice_once, with_server }

with scenarios

// Wabun, the Japanese code, sends a kana's voicing mark as a character of its own.
const wabun_course: Str = `{"title":"Wabun","teaching_order":"カ \u3099 キ","alphabet":{"カ":".-..","\u3099":"..","キ":"-.-.."}}`

test "a course with a voicing mark can be saved as it's shown, and can have words with the mark" {
  with_server(() => {
    (path, elmer) = (add_course(wabun_course), log_in("elmer"))
    shown = elmer.get(path)
    revised = wabun_course.replace(`カ \u3099 キ`, shown.text_at("teaching_order"))
    expect elmer.put(path, revised).body == shown.body

    expect elmer.put("{path}/word-lists/keys", `{"words":["カキ\u3099"]}`).status() == 200
    expect elmer.get("{path}/word-lists/keys").text_at("words.0") == "カキ\u{3099}"
  })
}

// These marks are U+309B and U+309C, as they're written by themselves.
const kana_course: Str = `{"title":"Kana","teaching_order":"ガパ","alphabet":{"カ":".-..","゛":"..","ハ":"-...","゜":"..--."}}`

test "a joined kana is read as its two parts, in a teaching order and a word list" {
  with_server(() => {
    elmer = log_in("elmer")
    added = elmer.post("/courses", kana_course)
    expect added.status() == 201 and added.text_at("teaching_order") == "カ゛ハ゜"
    list = "/courses/{added.text_at("id")}/word-lists/kana"
    expect elmer.put(list, `{"words":["ガ","パ"]}`).status() == 200
    expect elmer.get(list).json_at("words") == `["カ゛","ハ゜"]`
  })
}

test "a perfect copy of kana has no mistakes, whether they're typed joined or apart" {
  (order, voiced) = (each("カ゛ハ゜", "ガパ"), each("ガ", "カ゛"))
  with_server(() => {
    path = add_course(kana_course.replace("ガパ", order))
    marked = practice_once(enrolled("ann", path), path, heard => heard.replace("カ゛", voiced))
    expect marked.text_at("result.sent").contains("カ゛") and marked.int_at("result.mistakes") == 0
  })
}

const combining_course: Str =
  `{"title":"Two signs","teaching_order":"カ \u3099","alphabet":{"カ":".-..","\u3099":".."}}`

test "a mark that's written by itself isn't the combining one, and a half-width kana is wrong" {
  (sent, typed) = each(("\u{3099}", "\u{309b}"), ("カ", "\u{ff76}"))
  with_server(() => {
    path = add_course(combining_course)
    marked = practice_once(enrolled("ann", path), path, heard => {
      // `hear` writes this code as the mark by itself.
      line = heard.replace("゛", "\u{3099}")
      (before, after) = line.cut_text(sent)
      "{before}{typed}{after else panic("both are sent")}"
    })

    expect marked.int_at("result.mistakes") == 1 and marked.int_at("result.confusions.size") == 1
    expect marked.text_at("result.confusions.0.sent") == sent
    expect marked.text_at("result.confusions.0.typed") == typed
  })
}
