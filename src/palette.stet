// How things look in the pictures and their legend. Everything has its own character as well as its
// own color, so a picture can also be printed.
import extra/tui { Style }

pub const whole_style = Style { color: :numbered(248), background: :numbered(238) }
pub const cut_style = Style { color: :numbered(223), background: :numbered(94) }
pub const fixture_style = Style { color: :numbered(110), background: :numbered(24) }
pub const sliver_style = Style { color: :numbered(196), bold: true }
pub const hidden_style = Style { color: :numbered(174) }
pub const line_style = Style { color: :cyan, bold: true }
pub const gap_style = Style { color: :numbered(220) }

pub const sliver_number_style = Style {
  color: :numbered(231),
  background: :numbered(160),
  bold: true,
}

pub const highlight_style = Style { color: :numbered(157), background: :numbered(28) }

pub const sliver_mark: Char = '█'
pub const gap_mark: Char = '╳'
