// What rules out a neighbor or a deck.
import icons { Icon }
import ../../share/figures { Disturbance }
import ../../share/lander { Cause, Reason }

pub view Reasons(reasons: [Reason]) {
  <ul class="reasons">
    for i, reason in reasons key i {
      <li><CauseIcon cause={reason.kind}/><span>{reason.text}</span></li>
    }
  </ul>
}

pub view CauseIcon(cause: Cause) {
  match cause {
    :mass => <QuantityIcon kind={none}/>
    :heat => <QuantityIcon kind={:heat}/>
    :noise => <QuantityIcon kind={:noise}/>
    :needs => <Icon name={icons.telescope} class="quantity-icon needs"/>
    :listed => <Icon name={icons.ban} class="quantity-icon listed"/>
  }
}

// `kind` is none for mass.
pub view QuantityIcon(kind: Disturbance?) {
  match kind {
    none => <Icon name={icons.weight} class="quantity-icon mass"/>
    some(:heat) => <Icon name={icons.flame} class="quantity-icon heat"/>
    some(:noise) => <Icon name={icons.zap} class="quantity-icon noise"/>
  }
}
