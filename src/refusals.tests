import ./promise { Promise }
import ./readouts { name_rows, refused, solo_cards, type_sizes }
import ./samples {
  art_and_fx, as_large_as, card, credit, min_lines, min_size, own_line, person, with_two_roles,
}

test "of two promises that don't both fit, the later is the conflict" {
  credits = art_and_fx(100, [card("a", 60), card("b", 60), card("c", 40)])
  expect solo_cards(credits) == [("a", 60), ("c", 40)] and refused(credits) == [(2, :no_room)]
}

test "a promise doesn't stretch an allowance" {
  credits = art_and_fx(999, [credit("y"), credit("x")])
  expect name_rows(credits) == "a b / c d / y" and refused(credits) == [(2, :over_allowance)]
}

test "promises that only fit all together are all kept" {
  credits = art_and_fx(130, [credit("a"), credit("b"), card("a"), card("b")])
  expect solo_cards(credits) == [("a", 50), ("b", 50)] and credits.conflicts.is_empty()
}

test "one person's larger type is refused if there's no room for the other to match it" {
  credits = art_and_fx(163, [as_large_as("d", "c"), min_size("c", 20)])
  expect refused(credits) == [(2, :no_room)] and type_sizes(credits) == "a=8 b=8 c=8 d=8"
}

test "type can fill the screen, but no more" {
  credits = art_and_fx(999, [min_size("a", 101), min_size("b", 100)])
  expect refused(credits) == [(1, :taller_than_screen)]
}

test "a refused promise is kept if later ones clear the way for it" {
  promises: List<Promise> = [min_lines("Fx", 3), own_line("x"), own_line("y"), card("l", 999)]
  credits = with_two_roles(150, promises)
  expect name_rows(credits) == "x / y / z" and refused(credits) == [(4, :no_room)]
}
