// The card that stands for an end.
pub view Card(end: Int) {
  <span class="end-card">"{end}"</span>
}
