fn words_of(text: Str) -> List<Text> { read_lines("config", text)[0].words }

test "blank lines and comments are skipped, and still counted" {
  lines = read_lines("config", "# top\r\n\r\n  User ann\r\n\t# end")
  expect lines.map(line => "{line.place} {line.summary()}") == ["config:3 User ann"]
}

test "one equals sign may follow the keyword" {
  expect words_of(each("Port 22", "Port=22", "Port = 22", "Port\t=22", "Port= 22 ")) == ["22"]
  expect words_of("User==a") == ["=a"]
}

test "a comment begins only at the start of a word" {
  expect words_of("Host a#b '#c' # d 'e") == ["a#b", "#c"]
}

test "quotes and backslashes are read as ssh reads them" {
  expect words_of(`Host "a b" c'd "e'f ""`) == ["a b", `cd "ef`, ""]
  expect words_of(`Host a\ b "c\ d" \"e f\g h\\`) == ["a b", `c\ d`, `"e`, `f\g`, `h\`]
}

test "a broken line is refused with its place" {
  place = Place { file: "config", line: 2 }
  expect read_lines("config", "\nUser \"ann") fails Invalid {
    place,
    reason: "a quote isn't closed",
  }

  expect read_lines("config", "\n=ann") fails Invalid { place, reason: "the line begins with =" }
}

test "quoted words read back the same" (words: List<Text>) {
  quoted = words.map(word => "\"{word.replace(`\`, `\\`).replace(`"`, `\"`)}\"")
  expect split_words(quoted.join(" ")) == words
}

test "a keyword and a Match line's terms have only double quotes, and may end at an equals sign" {
  expect read_lines("config", `"Host" db`)[0].summary() == "Host db"
  expect split_terms(`a = 'b c'="d e"f\ g # "h`) == ["a", "'b", "c'", "d e", `f\`, "g"]
  expect split_terms(each(`a "b`, "a==b")) is none
}
