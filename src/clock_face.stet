// The top of the wall: a countdown that can be read across the room, and the call below it.
import extra/term_ui as ui
import extra/tui { Color, Frame, Style }
import ./evening { Evening }

// How long a new round or a switch is called out.
const call_time = 15s

table Call    | words: Str                                    | color: Color {
  welcome     | "WELCOME · check in with the host"            | :cyan
  paused      | "PAUSED"                                      | :red
  new_tables  | "NEW ROUND · FIND YOUR TABLE"                 | :magenta
  first_half  | "until languages switch"                      | :green
  switch      | "SWITCH LANGUAGES"                            | :magenta
  second_half | "until tables change"                         | :green
  finish_up   | "FINISH UP · the arrows show your next table" | :yellow
}

fn current_call(evening: Evening) -> Call {
  if evening.phase is :gathering { return :welcome }
  if evening.phase is :paused { return :paused }
  if evening.upcoming is not none { return :finish_up }
  match evening.half() {
    :first => if evening.elapsed < call_time { :new_tables } else { :first_half }
    :second => if evening.elapsed < evening.half_length() + call_time {
      :switch
    } else {
      :second_half
    }
  }
}

// The digits are as large as fit in this space, but never less than three rows tall.
pub fn show(evening: Evening, columns: Size, rows: Size) {
  call = current_call(evening)
  is_gathering = evening.phase is :gathering
  time = countdown(if is_gathering { evening.round_length } else { evening.left_in_half() })
  scale = max(1, min((rows - 1) * 2 / glyph_height, columns / width_in_dots))
  ui.canvas(height: :fixed(glyph_height * scale / 2 + 1), (edit frame) => {
    draw_large(edit frame, time, scale, Style { color: call.color })
  })

  banner = if is_gathering { "{call.words}" } else { "Round {evening.round} · {time} {call.words}" }
  ui.row(style: Style { color: call.color, reverse: true, bold: true }, () => {
    ui.label(banner, align: :center, width: :fill)
  })
}

// This rounds up, so that it never shows 0:00 while there's time left.
fn countdown(left: Duration) -> Text {
  seconds = left.round_up(1s).seconds()
  "{seconds / 60}:{(seconds % 60).zero_pad(2)}"
}

const glyph_height = 5

// This is enough for 00:00 and a margin.
const width_in_dots = 20

table glyph(char: Char) -> [Str; glyph_height] {
  '0'  => ["###", "# #", "# #", "# #", "###"]
  '1'  => [" # ", "## ", " # ", " # ", "###"]
  '2'  => ["###", "  #", "###", "#  ", "###"]
  '3'  => ["###", "  #", "###", "  #", "###"]
  '4'  => ["# #", "# #", "###", "  #", "  #"]
  '5'  => ["###", "#  ", "###", "  #", "###"]
  '6'  => ["###", "#  ", "###", "# #", "###"]
  '7'  => ["###", "  #", "  #", "  #", "  #"]
  '8'  => ["###", "# #", "###", "# #", "###"]
  '9'  => ["###", "# #", "###", "  #", "###"]
  else => [" ", "#", " ", "#", " "]
}

table half_blocks(is_top_lit: Bool, is_bottom_lit: Bool) -> Str {
  true  | true  => "█"
  true  | false => "▀"
  false | true  => "▄"
  false | false => " "
}

// A cell holds two square pixels, one above the other, and a glyph's dot is `scale` pixels wide.
fn draw_large(edit frame: Frame, text: Str, scale: Size, style: Style) {
  require scale > 0

  dots = List.filled_by(glyph_height, y => text.char_list().map(char => glyph(char)[y]).join(" "))
  width = dots[0].size * scale
  for row in 0..frame.rows {
    for x in 0..width {
      cell = half_blocks(is_lit(dots, x, 2 * row - 1, scale), is_lit(dots, x, 2 * row, scale))
      frame.put((frame.columns - width) / 2 + x, row, cell, style)
    }
  }
}

fn is_lit(dots: [Text], x: Size, y: Int, scale: Size) -> Bool {
  dots.get(y.floor_div(scale)) is some(line) and line[x / scale] == '#'
}
