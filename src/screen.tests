// A helper for tests: reads colored output as a terminal would show it.

pub data Rgb { red: Int, green: Int, blue: Int }

// xterm's values for the codes 30 to 37, and then 90 to 97.
const basic_colors = [
  0x000000, 0xcd0000, 0x00cd00, 0xcdcd00, 0x0000ee, 0xcd00cd, 0x00cdcd, 0xe5e5e5,
  0x7f7f7f, 0xff0000, 0x00ff00, 0xffff00, 0x5c5cff, 0xff00ff, 0x00ffff, 0xffffff,
]

fn basic_color(at: Int) -> Rgb {
  hex = basic_colors[at]
  Rgb { red: hex >> 16, green: (hex >> 8) & 0xff, blue: hex & 0xff }
}

fn gray(level: Int) -> Rgb { Rgb { red: level, green: level, blue: level } }

// The color that a terminal shows for a code, such as "38;5;208".
fn color_of(code: Str) -> Rgb {
  levels = [0, 95, 135, 175, 215, 255]
  match code.split(';').map(part => part.to_int() else panic("a code is made of numbers")) {
    [38 | 48, 2, red, green, blue] => Rgb { red, green, blue }
    [38 | 48, 5, n] if n >= 232 => gray(8 + 10 * (n - 232))
    [38 | 48, 5, n] if n >= 16 => Rgb {
      red: levels[(n - 16) / 36],
      green: levels[(n - 16) / 6 % 6],
      blue: levels[(n - 16) % 6],
    }
    [n] if n is 30..=37 | 40..=47 => basic_color(n % 10)
    [n] if n is 90..=97 => basic_color(n - 82)
    else => panic("{code} isn't a color")
  }
}

// A strong red or orange.
pub fn Rgb.is_warm(self) -> Bool {
  @red - @blue >= 128 and @red - @green >= 64 and @green >= @blue
}

// A light gray, with no hint of red or yellow.
pub fn Rgb.is_silver(self) -> Bool { 180 <= @red <= @green <= @blue <= min(@red + 32, 235) }

// A tan that's between red and yellow, and isn't strong enough to be taken for the warm color.
pub fn Rgb.is_sepia(self) -> Bool {
  @red >= @green > @blue and 128 <= @red <= 210 and not @is_warm()
}

pub data Printed { character: Char, color: Rgb, background: Rgb }

// Follows a line's escape codes as a terminal would. The line has to reset the colors at its end.
pub fn on_screen(line: Str) -> List<Printed> {
  coded = line.strip_suffix("\u{1b}[0m") else panic("the line leaves its colors on")
  var shown = List<Printed>(), color: Rgb? = none, background: Rgb? = none
  for at, piece in coded.split_text("\u{1b}[").list() {
    (code, rest) = if at == 0 { ("", some(piece)) } else { piece.cut('m') }
    if code.starts_with("4") {
      background = color_of(code)
    } else if at > 0 {
      color = color_of(code)
    }

    for character in (rest else panic("a code ends with m")).chars {
      shown.push(Printed {
        character,
        color: color else panic("some text has no color"),
        background: background else panic("some text has no background"),
      })
    }
  }

  shown
}
