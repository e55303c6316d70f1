fn length_of(text: Str) -> Duration? { read(text)?.length }

test length_of {
  "10"          => 10s
  "0.5"         => 500ms
  ".5"          => 500ms
  "0,5"         => 500ms
  "0,500"       => 500ms
  "2,25"        => 2250ms
  "1,500"       => 1500s
  "0.5 seconds" => 500ms
  "10sec"       => 10s
  "10 Sekunden" => 10s
  "10;"         => 10s
  "500ms"       => 500ms
  "2m"          => 2m
  "2 Minutes"   => 2m
  "1 hour"      => 1h
  "1m30s"       => 90s
  "1-2 min"     => 2m
  "10, 5"       => 10s
  "10 20"       => 10s
  "1d"          => 24h
  "1e3"         => 1000s
  "1e30"        => forever
  ""            => none
  "soon"        => none
  "-1"          => none
  "1.2.3"       => none
}

type Mark = point | comma
type Hundredths = Int where 0 <= it <= 99

test "a number of seconds reads the same however it's spelled" (
  whole: u16,
  hundredths: Hundredths,
  mark: Mark,
) {
  number = "{whole}{if mark is :point { "." } else { "," }}{hundredths.zero_pad(2)}"
  for unit in ["", "s", " s", " sec", " Seconds"] {
    expect length_of("{number}{unit}") == Duration.from_ms(Int(whole) * 1000 + hundredths * 10)
  }
}

test "any text can be tried" (text: Text) { expect (length_of(text) else 0s) >= 0s }
