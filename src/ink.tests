// These tests judge the colors by the codes that are printed, and not by the inks' names.
import ./screen { Printed, on_screen }

fn printed(ink: Ink, palette: ColorSupport) -> Printed {
  on_screen(Line.of(ink, "x").render(palette))[0]
}

test "in each palette, only the warm ink looks warm, and the others look as they're named" {
  (ink, palette) = (each(Ink.all), each(ColorSupport.ansi16, :ansi256, :true_color))
  Printed { color, background, .. } = printed(ink, palette)
  expect color.is_warm() == (ink == :warm)
  expect color.is_sepia() == (ink == :sepia)

  // Captions may be a light gray too, since they're never part of the picture.
  if ink != :paper { expect color.is_silver() == (ink == :silver) }

  // It can be told from the film's black, and from every other ink.
  expect max(background.red, max(background.green, background.blue)) <= 32 and color.red >= 64
  expect Ink.all.count(other => printed(other, palette).color == color) == 1
}

test "a terminal is only sent the kind of code that it has" {
  line = Line.of(each(Ink.all), "x")
  expect not line.render(:ansi16).has(';')
  expect line.render(:ansi256).count(";5;") == 2
  expect line.render(:true_color).count("8;2;") == 2
}
