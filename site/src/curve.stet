// A small chart of a variety's harvest.
import ./bar_keys
import ./words

// `crates[0]` ripens `first` weeks after planting. `id` tells it from others on the screen.
pub view Curve(id: Str, first: Int, crates: List<Int>) {
  live most = max(1, crates.max() else 0)

  <div class="curve" role="group" aria-label="Crates per hectare in each week after planting">
    for i, count in crates key i {
      tip = "{(first + i).with_noun("week", "weeks")} after planting: {words.crates(count)}"
      <div
        id={bar_keys.id(id, i)}
        tabindex={bar_keys.tabindex(i)}
        role="img"
        aria-label={tip}
        data-tip={tip}
        on.keydown={bar_keys.move_focus(event, id, i, crates.size)}
      >
        <span class="bar" style.height="{100 * count / @most}%"></span>
        <small>
          if i % crates.size.ceil_div(10) == 0 { "+{first + i}" }
        </small>
      </div>
    }
  </div>
}
