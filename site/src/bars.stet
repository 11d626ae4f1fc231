// The drawing that sets exclusive money against ordinary money.
import ../../src/terms { Kind }
import ./words { dollars }

// Both bars start at zero, and one that reaches `scale` fills the width.
pub view Bars(
  exclusive_label: Str,
  exclusive: Int,
  ordinary_label: Str,
  ordinary: Int,
  scale: Int,
) {
  <div class="bars">
    <Bar kind={:exclusive} label={exclusive_label} amount={exclusive} scale={scale}/>
    <Bar kind={:ordinary} label={ordinary_label} amount={ordinary} scale={scale}/>
  </div>
}

view Bar(kind: Kind, label: Str, amount: Int, scale: Int) {
  <span class="muted">{label}</span>
  <div class="track">
    <div class="fill {kind.name}" style.width="{amount * 100 / max(scale, 1)}%"></div>
  </div>
  <b class="number">{dollars(amount)}</b>
}
