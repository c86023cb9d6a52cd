// How wide each character is in Liberation Serif, as a share of the font's size. These were
// measured in Chromium, and are the widest of its plain, bold and italic faces.
const measured: List<(F64, Text)> = [
  (0.25, " ,."),
  (0.27, "|"),
  (0.28, "'/\\il"),
  (0.33, "!()-:;`fjt’"),
  (0.39, "I[]s"),
  (0.44, "cerzé"),
  (0.48, "\{}"),
  (0.50, "#$*0123456789?J_agovxyø–а"),
  (0.51, "д"),
  (0.54, "~"),
  (0.56, "\"Sbdhknpquñß"),
  (0.58, "^"),
  (0.61, "FP"),
  (0.67, "+<=>BELTZ"),
  (0.69, "Д"),
  (0.72, "ACDNRUVXYwæœÅА"),
  (0.73, "ω"),
  (0.76, "ю"),
  (0.78, "GHKOQÖ"),
  (0.80, "Ω"),
  (0.83, "&m"),
  (0.84, "шщ"),
  (0.93, "@ж"),
  (0.94, "M"),
  (0.99, "Ж"),
  (1.00, "%WÆŒ—…→"),
  (1.10, "ШЩ"),
  (1.13, "Ю"),
  (1.25, "🌍"),
]

test "whatever its letters, a fitted text is no wider than its space, or than it's said to be" {
  count = each(1, 9, 40)
  for (share, letters) in measured {
    for letter in letters.chars {
      fitted = fit("{letter}".repeat(count), 15, 100)
      expect F64(count) * share * fitted.size <= min(fitted.width(), 100.0) + 1e-9
    }
  }
}
