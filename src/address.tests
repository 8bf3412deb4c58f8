import unicode

fn normalized(address: Str) -> Text { Text.from_chars(normalize(address.char_list())) }

test normalized {
  "ann@example.org"            => "ann@example.org"
  "Ann+Lists@Example.ORG"      => "ann@example.org"
  "ann+@example.org"           => "ann@example.org"
  "ann+a+b@example.org"        => "ann@example.org"
  `"Ann Lee+a@b"@example.org`  => "ann lee@example.org"
  `"a\nn"@example.org`         => "ann@example.org"
  "ann.lee@a+b.example"        => "ann.lee@a+b.example"
  "+15550100@sms.example"      => "+15550100@sms.example"
  "+15550100+work@sms.example" => "+15550100@sms.example"
  "ÅSA@BÜCHER.example"         => "åsa@bücher.example"
  "Root+cron"                  => "root"
  "Ann+dev AT Example.org"     => "ann@example.org"
  `"ann \at x.org"`            => "ann@x.org"
  `"ann+me at work" at x.org`  => "ann@x.org"
  `"ann at home" at x.org`     => "ann at home@x.org"
  `"ann at home"@x.org`        => "ann at home@x.org"
  "Ann+a+b en X.org"           => "ann en x.org"
  "ann en x+y.org"             => "ann en x+y.org"
  "ann lee+a en x.org"         => "ann lee+a en x.org"
  "ann+a[at]x.org"             => "ann"
  "@"                          => "@"
  ""                           => ""
}

test "every character folds as the proofs assume, and as its other case does" {
  for code in 0..=0x10ffff {
    c = Char.of(u32(code)) else continue
    expect folds_cleanly(c)

    // Turkish pairs its two i's differently from every other language.
    if c == 'İ' or c == 'ı' { continue }
    expect fold_char(unicode.upper_char(c)) == fold_char(c)
    expect fold_char(unicode.lower_char(c)) == fold_char(c)
  }
}
