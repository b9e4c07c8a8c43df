// What rules out a neighbor or a deck.
import icons { Icon }
import ../../share/figures { Disturbance }
import ../../share/lander { Reason }

pub view Reasons(reasons: [Reason]) {
  <ul class="reasons">
    for i, reason in reasons key i {
      <li><QuantityIcon kind={reason.kind}/><span>{reason.text}</span></li>
    }
  </ul>
}

// `kind` is none for mass.
pub view QuantityIcon(kind: Disturbance?) {
  match kind {
    none => <Icon name={icons.weight} class="quantity-icon mass"/>
    some(:heat) => <Icon name={icons.flame} class="quantity-icon heat"/>
    some(:noise) => <Icon name={icons.zap} class="quantity-icon noise"/>
  }
}
