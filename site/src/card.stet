// The card that stands for an end.
pub view Card(end: Int, is_ringed: Bool = false) {
  <span class="end-card" class.ringed={is_ringed}>"{end}"</span>
}
