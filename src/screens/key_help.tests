import /src/plan { Plan }
import /src/typist { on_sample, type_into }

test "at any width, each key is on one line with its meaning" {
  screen = type_into(Plan.sample(), "", (each(20..=140), 40)).screen
  (_, some(help)) = screen.cut_text("╯\n") else panic("the help comes after the panel")
  expect help.lines().join("  ")
    == "space tick  b blank  n none  p add part  y approve  m move to a build  v volume  "
      + "a add market  r rename  d delete  x export  u undo  q quit"
}

test "only the keys that work now are listed" {
  expect on_sample("2").screen.ends_with("\nenter set cost  x export  u undo  q quit")
  expect on_sample("m").screen.ends_with("╯\nenter move  escape cancel")
  expect on_sample("v").screen.ends_with("╯\n")
}
