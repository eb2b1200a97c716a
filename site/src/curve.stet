// A small chart of a variety's harvest.
import ./words

// `crates[0]` ripens `first` weeks after planting.
pub view Curve(first: Int, crates: List<Int>) {
  live most = max(1, crates.max() else 0)

  <div class="curve" role="img" aria-label="Crates per hectare in each week after planting">
    for i, count in crates key i {
      <div data-tip="{(first + i).with_noun("week", "weeks")} after planting: {words.crates(count)}">
        <span class="bar" style.height="{100 * count / @most}%"></span>
        <small>
          if i % crates.size.ceil_div(10) == 0 { "+{first + i}" }
        </small>
      </div>
    }
  </div>
}
