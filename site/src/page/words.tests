import ../life/journal { Places }
import ../rules/choice { Prospect }

fn moving(richness: Int, rivals: Size) -> Text {
  home = Known { reef: 0, prospect: Prospect { richness: 5, rivals: 3 } }
  there = Known { reef: 1, prospect: Prospect { richness, rivals } }
  headline(World.new(), :transferred(1, home, there, Places { from: 4, to: 3 }))
}

expect moving(8, 4) == "Pip moved to Staghorn Rise, for richer coral."
expect moving(5, 2) == "Pip moved to Staghorn Rise, for a shorter wait."
expect moving(6, 2) == "Pip moved to Staghorn Rise, for richer coral and a shorter wait."
expect headline(World.new(), :driven_off(0, 2, 5)) == "Marlo drove Juno from Brain Rock."

expect [1, 2, 3, 4, 11, 12, 13, 21, 22, 23].map(place => ordinal(place)).join(" ")
  == "1st 2nd 3rd 4th 11th 12th 13th 21st 22nd 23rd"

test "no two fish have the same name" {
  expect Set.of(List.filled_by(1000, id => name_of(id))).size == 1000
}
