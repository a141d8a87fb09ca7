// Narrowing down a list of choices.

// Keeps just the better choices, if there are any.
pub fn prefer<T: Equal>(edit choices: List<T>, is_better: pure fn(T) -> Bool) {
  claim every choice in choices { (old choices).has(choice) }
  claim choices.is_empty() == (old choices).is_empty()

  if choices.any(is_better) { choices.retain(is_better) }
}
