// The colors that modeling balloons come in.

pub table Color | label: Str | hue: Int | saturation: Int | lightness: Int {
  red           | "Red"      | 354      | 88              | 50
  orange        | "Orange"   | 24       | 98              | 53
  yellow        | "Yellow"   | 45       | 98              | 53
  lime          | "Lime"     | 88       | 70              | 47
  green         | "Green"    | 152      | 78              | 40
  teal          | "Teal"     | 184      | 82              | 44
  blue          | "Blue"     | 214      | 90              | 52
  purple        | "Purple"   | 270      | 70              | 56
  pink          | "Pink"     | 330      | 92              | 63
  brown         | "Brown"    | 22       | 52              | 41
  white         | "White"    | 250      | 24              | 88
  black         | "Black"    | 250      | 14              | 21
}
