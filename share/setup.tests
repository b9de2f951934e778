import ./disguises { Disguise }

fn are_one_student(a: Str, b: Str) -> Bool {
  pair = [Finisher { id: 1, name: a, school: "elm" }, Finisher { id: 2, name: b, school: "elm" }]
  find_repeat(pair) is not none
}

test "two names are one student's just when they read the same" (a: Disguise, b: Disguise) {
  expect are_one_student(a.of_name("Ada Li"), b.of_name("Ada Li"))
  for other in ["Ada Lin", "Adali", "Ada M Li", "Li Ada"] {
    expect not are_one_student(a.of_name("Ada Li"), b.of_name(other))
  }
}
