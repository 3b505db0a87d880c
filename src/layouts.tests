import ./words { Word }

fn layouts_of(written: Str, listed: Str, optional: Optional = :any_hyphen) -> Layouts? {
  word = Word(written)
  reading = Reading.shown_by(listed, :macron) else panic("unclear")
  lay_out(reading, word.bare, parts_of(word.bare), optional)
}

// The word with macrons, in each usable layout and then in each that cuts a vowel.
fn spelled(written: Str, listed: Str) -> Text? {
  layouts = try layouts_of(written, listed)
  [layouts.usable, layouts.cut]
    .map(kind => kind.map(each => Word(written).respelled(each, :macron, false).written).join(" "))
    .join("/")
}

test spelled {
  "Kawa-\r\n  natanga", "kāwanatanga"            => "Kāwa-\r\n  natanga/"
  "hu\u{2010}i-a\u{ad}tau", "hui-ā-tau"          => "hu\u{2010}i-ā\u{ad}tau/"
  "hui-atau", "hui-ā-tau"                        => none
  "ko-re", "kōrero"                              => none
  "ko-rero-a", "kōrero"                          => none
  "whaka-ahua", "whaka+āhua"                     => "whaka-āhua/whakaa-ahua"
  "Ma-aori", "Māori"                             => "/Ma-aori"
  "Ma-a-aori", "Māori"                           => "/"
  "ta-angata", "tangata"                         => "/"
  "ka-a-a", "kā-a"                               => "/ka-a-a"
  "ka-a-a", "ka+ā-a"                             => "ka-ā-a/kaa-a-a"
  "ka-a", "ka+a+a"                               => "ka-aa kaa-a/"
  "ka-á", "kāá"                                  => "kā-á/"
  "káka-a", "káka+ā"                             => "káka-ā/kákaa-a"
  "ka\u{304}\u{301}ka-a", "ka\u{304}\u{301}ka+a" => "ka\u{304}\u{301}ka-a/"
  "ká-a", "káā"                                  => "ká-ā/"
  "ka-á", "ká"                                   => none
  "a-a-á", "á"                                   => none
}

test "a break is a soft hyphen, or any hyphen before a line's end" {
  link = each("\u{ad}", "\u{ad}\n", "-\n", "\u{2010}\r", "\u{2011} \r\n\t")
  expect layouts_of("ko{link}rero", "kōrero", :breaks) is not none
  expect layouts_of("hui-a{link}tau", "hui-ā-tau", :breaks) is not none
  expect layouts_of("ko{link}re{each("-", "\u{2010}", "\u{2011}")}ro", "kōrero", :breaks) is none
}
