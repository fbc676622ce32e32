Ѕ:$ЫAа—\cца{L?ъ"шЎ·УПЊ_БўЃOx€