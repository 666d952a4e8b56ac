import ../tests/helpers { name_token, span, stage_of }

test "a tester's mistake is refused, and says where it is" {
  stage = stage_of("a", "é", [])
  expect IndexedStage(Stage { ..stage, input_tokens: [name_token(0, 2)] }) fails InvalidStage {
    mistake: :input_token(_),
    ..,
  }

  expect IndexedStage(Stage { ..stage, output_tokens: [name_token(0, 1)] }) fails InvalidStage {
    mistake: :output_token(_),
    ..,
  }

  expect IndexedStage(Stage {
    ..stage,
    generated: [each(span(0, 1), span(0, 3), span(2, 0))],
  }) fails InvalidStage { mistake: :generated_span(_), .. }

  expect InvalidStage { name: "lower", mistake: :generated_span(span(2, 9)) }.text()
    == "stage lower: the generated text at bytes 2..9 is out of bounds or splits a character"
}

test "each mistake is put into words" {
  texts = [Mistake.input_token(span(0, 2)), :output_token(span(1, 3)), :not_previous_output].map(
    mistake => InvalidStage { name: "lower", mistake }.text()
  )
  expect texts[0].starts_with("stage lower: the input token at bytes 0..2 is out of bounds")
  expect texts[1].starts_with("stage lower: the output token at bytes 1..3 is out of bounds")
  expect texts[2] == "stage lower: its input isn't the output of the stage before it"
}
