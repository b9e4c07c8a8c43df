// A column for each deck, and one for the instruments that have none.
import icons { Icon }
import extra/sortable
import widgets/menus { Menu, MenuItem }
import ../../share/lander { Group, Instrument, Lander }
import ../../share/matching
import ../../share/plan { Move }
import ./badges { DeckBadge, InstrumentBadge, InstrumentName }
import ./deck_forms { EditDeckDialog }
import ./meters { ExposureMeter, MassMeter, Output, Tolerances }
import ./reasons { Reasons }
import ./terms { DeckFeatures, Terms }

// `now` is the lander as it's saved, and the board shows it as it would be after `moves`.
pub view Board(now: Lander, moves: [Move], on.move: Move) {
  live planned = plan.preview(now, moves)
  live groups = @planned.groups()
  live changed_decks = plan.affected(now, moves).decks
  live lists = [@planned.unplaced()] + @groups.map(it => it.instruments)
  live board = sortable.board(@lists, it => it.id, it => Text(it.name), on.move: drop(value))

  // The first list has no deck.
  fn drop(dropped: sortable.Move<Text>) {
    on.move(Move { instrument_id: dropped.id, to: now.decks.get(dropped.to.list - 1)?.id })
  }

  <div class="board">
    <div class="column pool">
      <h2>"No deck"</h2>
      <sortable.Column board={@board} index={0} label="No deck">
        view row(instrument) {
          <Card
            instrument={instrument}
            planned={@planned}
            groups={@groups}
            moves={moves}
            on.move={on.move(value)}
          />
        }
      </sortable.Column>
    </div>
    <div class="decks">
      for at, group in @groups key group.deck.id {
        <div class="column" class.broken={not group.problems().is_empty()}>
          <DeckHeading group={group} is_changed={@changed_decks.has(group.deck)}/>
          <sortable.Column board={@board} index={at + 1} label={group.deck.name}>
            view row(instrument) {
              <Card
                instrument={instrument}
                planned={@planned}
                groups={@groups}
                moves={moves}
                on.move={on.move(value)}
              />
            }
          </sortable.Column>
        </div>
      }
    </div>
  </div>
}

view DeckHeading(group: Group, is_changed: Bool) {
  live reasons = group.problems()
  var is_editing = false

  <div class="row heading">
    <h2>{group.deck.name}</h2>
    <button
      class="ghost icon small end"
      aria-label="Edit {group.deck.name}"
      on.click={@is_editing = true}
    >
      <Icon name={icons.pencil}/>
    </button>
  </div>
  <div>
    if not @reasons.is_empty() {
      <span class="badge danger">"Doesn't work"</span>
    } else if is_changed {
      <span class="badge primary">"Changed"</span>
    } else {
      <DeckBadge group={group}/>
    }
  </div>
  <DeckFeatures features={group.deck.features}/>
  <MassMeter group={group}/>
  if not @reasons.is_empty() { <Reasons reasons={@reasons}/> }
  if @is_editing {
    <EditDeckDialog deck={group.deck} on.close={@is_editing = false}/>
  }
}

view Card(instrument: Instrument, planned: Lander, groups: [Group], moves: [Move], on.move: Move) {
  <div class="payload" class.moved={moves.any(it => it.instrument_id == instrument.id)}>
    <div class="row heading">
      <InstrumentName instrument={instrument}/>
      <MoveMenu
        instrument={instrument}
        groups={groups}
        on.pick={on.move(Move { instrument_id: instrument.id, to: value })}
      />
    </div>
    if instrument.answer is not none or instrument.has_earlier_concern {
      <div><InstrumentBadge instrument={instrument}/></div>
    }
    <Terms lander={planned} instrument={instrument}/>
    <Output figures={instrument.figures}/>
    if groups.first_where(it => instrument.deck_id == it.deck.id) is some(group) {
      <ExposureMeter group={group} id={instrument.id} kind={:heat}/>
      <ExposureMeter group={group} id={instrument.id} kind={:noise}/>
    } else {
      <Tolerances figures={instrument.figures}/>
    }
  </div>
}

view MoveMenu(instrument: Instrument, groups: [Group], on.pick: Text?) {
  <Menu class="ghost icon small end" aria-label="Choose a deck for {instrument.name}">
    view label() { <Icon name={icons.arrow_right_left}/> }
    for group in groups.filter(it => instrument.deck_id != it.deck.id) key group.deck.id {
      fits = matching.with_instrument(group, instrument).problems().is_empty()
      <MenuItem on.click={on.pick(group.deck.id)}>
        "{group.deck.name} "
        if fits {
          <span class="badge success end">"Fits"</span>
        } else {
          <span class="badge end">"Doesn't fit"</span>
        }
      </MenuItem>
    }
    if instrument.deck_id is not none {
      <MenuItem on.click={on.pick(none)}>"Take it off its deck"</MenuItem>
    }
  </Menu>
}
