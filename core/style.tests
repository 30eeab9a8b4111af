// The claims use these same styles, so a slip in one would get past the proofs.

fn in_each_style(text: Str) -> Text { Style.all.map(style => style.apply(text)).join("|") }

test "each style spells a name in its own way" {
  expect in_each_style("userId list")
    == "USERID LIST|userid list|UserId list|user_id_list|user-id-list|USER_ID_LIST|UserIdList|userIdList"
  expect in_each_style("--") == "--|--|--|||||"
  expect in_each_style("") == "|||||||"
}

test "case conversion is the full one, and the same for every language" {
  expect in_each_style("ßa ßa") == "SSA SSA|ßa ßa|SSa ßa|ßa_ßa|ßa-ßa|SSA_SSA|SSaSSa|ßaSSa"
  expect Style.upper.apply("iıﬁ") == "IIFI" and Style.lower.apply("Iİ") == "ii\u{307}"
  expect Style.capitalized.apply("ǆA") == "ǄA" and Style.capitalized.apply(" a") == " a"
  expect Style.lower.apply("ΟΔΟΣ ΣΑΣ") == "οδος σας"
  expect Style.camel.apply("ΟΔΟΣ.ΣΑΣ") == "οδοςΣας"
}

fn words(text: Str) -> Text { words_of(text).join(" ") }

test words {
  "parseHTTPReply v2"  => "parse HTTP Reply v2"
  "_a__b\t\n/c.\u{7f}" => "a b c"
  "@A[Z`a\{z/0:9"      => "A Z a z 0 9"
  "USER_ID"            => "USER ID"
  "aB"                 => "a B"
  "ABc"                => "A Bc"
  "AB-c"               => "AB c"
  "utf8Text 2D 3d"     => "utf8 Text 2 D 3d"
  "HTTP2"              => "HTTP2"
  "моёИмяЖКХДом"       => "моё Имя ЖКХ Дом"
  "x٣Éa"               => "x٣ Éa"
  "a—b\u{a0}c🙂D"      => "a—b\u{a0}c🙂D"
  "名前Id"             => "名前Id"
  "aǅb e\u{301}B"      => "aǅb e\u{301}B"
}

test "words lose nothing but separators, and none is empty" (text: Text) {
  kept = text.char_list().filter(char => {
    Int(char) >= 128 or u8(Int(char)).is_letter() or u8(Int(char)).is_digit()
  })

  expect words_of(text).join("") == Text.from_chars(kept)
  expect words_of(text).all(word => not word.is_empty())
}
