// A page test can't ask what color something is drawn in, so these read the style sheets.
import colors { Color }
import palette { Palette, Role, Scheme, contrast }
import ./rules/family { Family }
import ./rules/piece { Scale }

const page_sheet: [u8] = embed "../style.css"
const gallery_sheet: [u8] = embed "screens/gallery.css"
const score_sheet: [u8] = embed "table/score.css"
const win_sheet: [u8] = embed "table/win_card.css"

// WCAG's least contrast for text, and for a shape that has to be made out.
const for_text = 4.5
const for_shapes = 3.0

fn after(text: Str, marker: Str) -> Str {
  text.cut_text(marker).1 else panic("there's no {marker}")
}

fn declared(selector: Str, property: Str) -> Text {
  sheets = concat([page_sheet, gallery_sheet, score_sheet, win_sheet]).utf8_lossy()
  rule = after(sheets, "\n{selector} \{").cut('}').0.replace("\n", " ")
  after(rule, " {property}:").cut(';').0.trim()
}

fn resolve(value: Str, scheme: Scheme) -> Color {
  if value.strip_prefix("var(") is some(name) {
    return resolve(declared(":root", name.cut(')').0), scheme)
  }

  choices = value.replace("light-dark(", "").replace(")", "").split(',').list()
  chosen = choices[if scheme == :dark { choices.size - 1 } else { 0 }]
  colors.parse(chosen.trim()) else panic("{value} isn't a color")
}

fn color_of(selector: Str, property: Str, scheme: Scheme) -> Color {
  resolve(declared(selector, property), scheme)
}

fn color_for(role: Role, scheme: Scheme) -> Color {
  expect declared("@palette", "gray") == "warm"
  Palette(color_of("@palette", "color", scheme), gray: :warm).color(role, scheme)
}

test "text can be read on the page and its panels, in the light and in the dark" {
  scheme = each(Scheme.all)
  surface = color_of(each("body", ".win"), "background", scheme)
  for role in [Role.foreground, :muted_foreground, :primary_text] {
    expect contrast(color_for(role, scheme), surface) >= for_text
  }

  expect contrast(color_of(".score .over", "color", scheme), surface) >= for_text
  golden = color_of(".golden", "background", scheme)
  expect contrast(color_of(".golden", "color", scheme), golden) >= for_text
}

test "every part of the score can be read over any piece, the mat and the stripes" {
  scheme = each(Scheme.all)

  // Each word has a backing that hides whatever lies under it.
  backing = color_of(".score :is(dt, dd)", "background", scheme)
  expect backing.alpha() == 255
  for ink in [
    color_for(:foreground, scheme),
    color_for(:muted_foreground, scheme),
    color_of(".score .over", "color", scheme),
  ] {
    expect contrast(ink, backing) >= for_text
  }
}

test "a best and its marks can be read on the first screen" {
  scheme = each(Scheme.all)
  expect contrast(color_of(".trophy", "color", scheme), color_of("body", "background", scheme))
    >= for_text

  // These two are among the colors of "text can be read on the page and its panels".
  expect declared(".best", "color") == "var(--foreground)"
  expect declared(".tick", "color") == "var(--primary-text)"
}

test "the silhouette stands out from the mat, and every piece from the silhouette" {
  scheme = each(Scheme.all)
  mat = color_of(":root", "--mat", scheme)
  expect contrast(color_of(".silhouette", "stroke", scheme), mat) >= for_shapes
  for family in Family.all {
    for scale in Scale.all {
      piece = color_of(".family-{family.name}", "--{scale.name}", scheme)
      expect contrast(piece, color_of(".silhouette", "fill", scheme)) >= for_shapes
    }
  }
}

test "a hint's marks stand out from their casing, the silhouette and the mat" {
  scheme = each(Scheme.all)
  behind = each(
    color_of(":root", "--ink", scheme),
    color_of(".silhouette", "fill", scheme),
    color_of(":root", "--mat", scheme),
  )
  expect contrast(color_of(":root", "--hint", scheme), behind) >= for_shapes
}
