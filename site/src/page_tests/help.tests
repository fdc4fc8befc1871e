// The help that "How to play" opens.
import test_tabs { role }
import ./helpers { open_game }

with test_tabs

test "the help says which part of a ball has to be in the ring" {
  tab = open_game()
  tab.click("How to play")
  expect tab.has_text(role(:dialog), "the spot where it rests on the ground is inside the ring")
  expect tab.has_text(role(:dialog), "a dot marks that spot: green for in, and gray for out")
}

test "the help lists the keys, which do nothing while it's open" {
  tab = open_game()
  tab.click("How to play")
  expect tab.has_text(role(:dialog), "Walk left")
  tab.press("r")
  tab.click("Back to the hill")
  expect tab.count(role(:dialog)) == 0 and tab.is_visible("8 throws before the wind")
}

test "the help explains taking back" {
  tab = open_game()
  tab.click("How to play")
  for words in ["Take back undoes your latest throw", "violet trace", "keeps its aim"] {
    expect tab.has_text(role(:dialog), words)
  }
}

test "the help explains Size, and lists its keys" {
  tab = open_game()
  tab.click("How to play")
  for words in ["from 10 to 60 cm", "within a meter", "too little", "Bigger ball", "Smaller ball"] {
    expect tab.has_text(role(:dialog), words)
  }
}
