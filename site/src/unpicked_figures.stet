// The crates that go unpicked with and without a grower's moves.
import locale

// Each figure comes after its label.
pub view UnpickedFigures(figures: List<(Text, Int)>) {
  <div>
    <small class="muted">"Crates unpicked on all farms"</small>
    <dl class="facts">
      for (label, crates) in figures key label {
        <div><dt>{label}</dt><dd>{locale.number(crates)}</dd></div>
      }
    </dl>
  </div>
}
