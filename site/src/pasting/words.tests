// A heading's words as they're read, with initials joined, as they're written, and spelled out.
fn split_each_way(heading: Str) -> Text {
  [
    words_as_read(heading),
    words_with_initials_joined(heading),
    words_as_written(heading),
    words_spelled_out(heading),
  ]
    .map(words => words.join(" "))
    .join(" | ")
}

test split_each_way {
  "size (mm)"    => "size mm | size mm | size mm | size mm"
  "me\u{ad}sh"   => "mesh | mesh | mesh | mesh"
  "ﬁner"         => "finer | finer | ﬁner | ﬁner"
  "ta\u{200b}re" => "tare | tare | ta re | ta re"
  "meshᵃ"        => "meshᵃ | meshᵃ | mesh | mesh"
  "b.s.s.no."    => "b s s no | bss no | b s s no | b s s no"
  "u.s. #"       => "u s | us | u s | us no"
}
