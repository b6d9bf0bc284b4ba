// How bad a disturbance was, from least to worst. The hints help households to rate alike.
pub table Severity | label: Str   | hint: Str {
  noticeable       | "Noticeable" | "I could hear it indoors"
  disruptive       | "Disruptive" | "It was hard to relax or talk"
  unbearable       | "Unbearable" | "Sleep was impossible"
}
