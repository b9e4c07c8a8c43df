// Where an engineer tries out groups. Customers see nothing of a plan until it's proposed.
import calls { Seen }
import icons { Icon }
import json { Json }
import storage
import widgets/dialog
import widgets/menus { Menu, MenuItem }
import widgets/toasts
import ../../share/lander { Lander }
import ../../share/plan { Move }
import ../../share/suggest { Scope, Suggestion }
import ../../src/account
import ../../src/overview
import ../../src/proposals
import ./deck_forms { NewDeckDialog }
import ./layout { Missing, Shell }
import ./planner_board { Board }
import ./wording { in_words }

data Tried { moves: List<Move> = [] }

Tried is Json

// A plan lasts as long as its tab, while its engineer looks at an instrument or reloads.
live tried = storage.slot("plan", Tried {}, area: :session)

fn try_moves(now: Lander, more: [Move]) {
  @tried.change(it => {
    kept =
      it.moves.filter(earlier => not more.any(move => move.instrument_id == earlier.instrument_id))
    it.moves = plan.still_to_make(now, kept + more)
  })
}

view PlannerScreen() at "/planner" in Shell {
  live lander = await Server.overview.get()
  live is_staff = await Server.account.is_staff()

  <title>"Planner"</title>
  if @is_staff {
    <Planner now={@lander}/>
  } else {
    <Missing message="Only engineers plan the decks."/>
  }
}

view Planner(now: Lander) {
  live moves = plan.still_to_make(now, @tried.value.moves)
  var is_adding_deck = false

  // A move that's been made is over, and mustn't come back if that instrument moves again.
  task forget_finished_moves {
    restart on @moves

    if @moves != @tried.value.moves { try_moves(now, []) }
  }

  <header>
    <hgroup>
      <h1>"Planner"</h1>
      <p>"Drag instruments between decks. Each one's bars show what it gets from its neighbors."</p>
    </hgroup>
    <button on.click={@is_adding_deck = true}><Icon name={icons.plus}/>"Add a deck"</button>
  </header>
  if now.decks.is_empty() {
    <p class="empty">"Begin by adding the lander's decks, each with its mass limit."</p>
  } else {
    <PlanBar now={now} moves={@moves}/>
    <Board now={now} moves={@moves} on.move={try_moves(now, [value])}/>
  }
  if @is_adding_deck { <NewDeckDialog on.close={@is_adding_deck = false}/> }
}

view PlanBar(now: Lander, moves: List<Move>) {
  live affected = plan.affected(now, moves)
  live broken = plan.preview(now, moves).groups().filter(it => not it.problems().is_empty())

  <div class="card row plan-bar" class.callout={not moves.is_empty()}>
    <p role="status">
      if moves.is_empty() {
        "This is the current proposal. Customers see no change until you propose it."
      } else {
        <b>"{moves.size.with_noun("move", "moves")}. "</b>
        if @broken.is_empty() {
          "{consequences(@affected)}"
        } else {
          "Fix {in_words(@broken.map(it => Text(it.deck.name)))} before you propose this."
        }
      }
    </p>
    <div class="row end">
      <button class="ghost" disabled={moves.is_empty()} on.click={@tried.set(Tried {})}>
        "Discard"
      </button>
      <SuggestMenu now={now} moves={moves} is_disabled={not @broken.is_empty()}/>
      <button
        class="primary"
        disabled={moves.is_empty() or not @broken.is_empty()}
        on.click={propose(@affected, moves)}
      >
        "Propose"
      </button>
    </div>
  </div>
}

// A suggestion goes on from the moves so far.
view SuggestMenu(now: Lander, moves: [Move], is_disabled: Bool) {
  <Menu disabled={is_disabled}>
    view label() { <Icon name={icons.sparkles}/>"Suggest" }
    for scope in Scope.all {
      <MenuItem
        on.click={
          found = suggest.suggest(now, moves, scope)
          try_moves(now, found.moves)
          toasts.show(verdict(found), duration: 8s)
        }
      >
        {scope.label}
      </MenuItem>
    }
  </Menu>
}

fn verdict(found: Suggestion) -> Text {
  left_out = found.left_out.with_noun("instrument", "instruments")
  all_placed = "Every instrument has a deck in this plan."
  cut_short = "There were too many plans to try them all"
  match (found.left_out, found.is_best) {
    (0, true) => all_placed
    (0, false) =>
      "{all_placed} {cut_short}, so one may exist that moves fewer, or clears fewer acceptances."
    (_, true) => "The best such plan leaves {left_out} with no deck."
    (_, false) => "This leaves {left_out} with no deck. {cut_short}."
  }
}

// The server refuses if the decks are no longer as they were when the question was asked.
action propose(affected: Lander, moves: List<Move>) {
  skip if running

  if not await dialog.confirm(
    "Propose these groups?",
    detail: consequences(affected),
    accept: "Send to customers",
  ) {
    return
  }

  // allow(unchecked-edit): The question has just stated this value, and a refresh can't change it.
  await Server.proposals.propose(Seen.of(affected), moves)
  @tried.change(it => it.moves.retain(move => not moves.has(move)))
  toasts.show("Proposed. Each customer can now answer.", kind: :success)
}

fn consequences(affected: Lander) -> Text {
  decks = in_words(affected.decks.map(it => Text(it.name)))
  cleared = affected.acceptances()
  acceptances: Text = if cleared == 0 {
    "no acceptances"
  } else {
    cleared.with_noun("acceptance", "acceptances")
  }

  "This changes {decks}, and clears {acceptances}."
}
