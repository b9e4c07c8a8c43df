// Bars that show how close a total is to its limit, with a piece for each instrument that adds to
// it.
import ../../share/figures { Amount, Disturbance, Figures, mass_unit, plain }
import ../../share/fit
import ../../share/lander { Group }
import ./reasons { QuantityIcon }

// What an instrument gives off.
pub view Output(figures: Figures) {
  <span class="row output">
    for kind in Disturbance.all {
      <span class="quantity">
        <QuantityIcon kind={kind}/>"{plain(figures.output(kind))} {kind.unit}"
      </span>
    }
  </span>
}

// What an instrument tolerates, for when it has no neighbors to measure that against.
pub view Tolerances(figures: Figures) {
  <div class="tolerances">
    for kind in Disturbance.all {
      <span class="quantity">
        <QuantityIcon kind={kind}/>"Tolerates {plain(figures.tolerance(kind))} {kind.unit}"
      </span>
    }
  </div>
}

pub view MassMeter(group: Group) {
  <Meter
    class="mass"
    pieces={group.instruments.map(it => Piece { name: it.name, amount: it.figures.mass })}
    total={fit.total_mass(group.figures())}
    limit={group.deck.mass_limit}
    unit={mass_unit}
  />
}

// What the instrument with this id gets from the rest of the group.
pub view ExposureMeter(group: Group, id: Str, kind: Disturbance) {
  at = group.instruments.find_where(it => it.id == id) else return
  neighbors = group.instruments.filter(it => it.id != id)

  <Meter
    class="{kind.name}"
    pieces={neighbors.map(it => Piece { name: it.name, amount: it.figures.output(kind) })}
    total={fit.exposure(group.figures(), at, kind)}
    limit={group.instruments[at].figures.tolerance(kind)}
    unit={kind.unit}
  />
}

data Piece { name: Text, amount: Amount }

view Meter(pieces: [Piece], total: Amount, limit: Amount, unit: Str, ...div) {
  <div class="meter" class.over={total > limit} ...>
    <div class="meter-words">
      <span class="reading"><b>{plain(total)}</b>" of {plain(limit)} {unit}"</span>
      <small>
        if total > limit { "{plain(total - limit)} over" } else { "{plain(limit - total)} spare" }
      </small>
    </div>
    <div class="meter-track" aria-hidden="true">
      for i, piece in pieces.filter(it => it.amount > 0) key i {
        <span
          style.width="{100.0 * fraction(piece.amount, max(total, limit))}%"
          data-tip="{piece.name}: {plain(piece.amount)} {unit}"
        ></span>
      }
    </div>
  </div>
}

pub fn fraction(part: Amount, whole: Amount) -> F64 { F64(part.units) / F64(whole.units) }
