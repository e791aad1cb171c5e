// Formulas for the tests of several modules.
import ./formula { Formula }

// Puts the steps under a `numbers` line. Ranges are 1..1 unless `lines` gives them.
pub fn formula_of(number_type: Str, lines: [Str]) -> Formula {
  var text = "numbers {number_type}\n" + lines.join("\n")
  for stat in ["attack", "defense", "level"] {
    if not text.contains("range {stat}") { text.add("\nrange {stat} 1..1") }
  }

  formula.parse(text) catch e { panic("{e.message}") }
}
