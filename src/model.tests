// Compares the ledger and its reports with a model of the spec that ticks through each second.
import time
import zone { Zone }
import ./discrepancies
import ./helpers { name, offer_to, request, small_dock }
import ./ledgers { Action, Ledger }
import ./loading
import ./parcels { Reason, Storage }

type Who = depot | van | lab
type Label = a | b | c
type Pause = Int where 0 <= it <= 400
type Ago = Int where 1 <= it <= 12

// `old_found` is a finding in an older journal, which has no storage.
type Verb =
  | move
  | scan_late
  | offer
  | accept
  | cancel
  | decline
  | found
  | old_found
  | hold
  | deliver
  | pass
  | discard
  | write_off

// Without an `impostor`, the station whose part it is acts, so that stories get somewhere.
data Turn {
  pause: Pause,
  verb: Verb,
  first: Label,
  second: Label?,
  other: Who,
  is_cold: Bool,
  impostor: Who?,
  is_stale: Bool,
  reason: Reason,
  is_before_holds: Bool,
  is_before_missing_holds: Bool,
  minutes_ago: Ago,
}

data ModelParcel {
  keeper: Who = :depot,
  is_cold: Bool = false,
  is_delivered: Bool = false,
  is_discarded: Bool = false,
  is_written_off: Bool = false,
  warm_seconds: Int = 0,
  was_warm: List<Bool> = [],  // For each second so far.
  kept_since: Int = 0,
  offer: (Int, Who)? = none,
  complaints: List<(Int, Text)> = [],
  last_fresh_at: Int = 0,
  held_since: Int? = none,
  stored_by_finder: Who? = none,
  is_missing_from_cold: Bool = false,
}

data ModelOffer { made_at: Int, has_acceptance: Bool = false }

fn ModelParcel.is_gone(self) -> Bool { @is_delivered or @is_discarded }

fn ModelParcel.is_in_stock_at(self, station: Who) -> Bool {
  @keeper == station and not @is_gone() and not @is_written_off
}

fn ModelParcel.allows(self, turn: Turn, actor: Who, number: Int, now: Int) -> Bool {
  if @is_written_off { return turn.verb is :found and not turn.is_before_holds }
  is_fresh = @warm_seconds <= 600 and @held_since is none
  is_free_to_send = @keeper == actor and @offer is none
  not @is_gone() and match turn.verb {
    :move => @keeper == actor
    :scan_late => @keeper == actor and now - turn.minutes_ago * 60 >= @kept_since
    :offer => is_free_to_send and turn.other != actor and (is_fresh or turn.other is :lab)
    :accept => @offer == (number, actor) and (is_fresh or actor is :lab)
    :cancel => @keeper == actor and @offer is some((open, _)) and open == number
    :decline => @offer == (number, actor)
    :found if not turn.is_before_holds => @keeper != actor or not @complaints.is_empty()
    :found | :old_found => @keeper != actor
    :hold => true
    :deliver => is_free_to_send and is_fresh
    :pass => is_free_to_send and actor is :lab and @warm_seconds <= 600
    :discard => is_free_to_send and actor is :lab
    :write_off => is_free_to_send
  }
}

fn ModelParcel.is_held_by(self, turn: Turn, actor: Who) -> Bool {
  if turn.verb is :hold { return true }
  is_just_moving = actor != @keeper and @stored_by_finder == actor
  not turn.is_before_holds and match turn.verb {
    :decline => turn.reason is :damaged
    :found if @is_missing_from_cold and not turn.is_cold and not turn.is_before_missing_holds =>
      true
    :found => @is_written_off or (@is_cold and not turn.is_cold and not is_just_moving)
    else => false
  }
}

fn ModelParcel.apply(edit self, turn: Turn, actor: Who, new_offer: Int, now: Int) {
  if @is_held_by(turn, actor) { @held_since = @held_since else now }
  if turn.verb is :found {
    self = ModelParcel { ..self, stored_by_finder: actor, is_written_off: false }
  }

  if turn.verb is :move | :scan_late | :accept { @stored_by_finder = none }
  if turn.verb is :accept { @kept_since = now }
  if turn.verb is :accept | :pass | :discard | :write_off { @complaints.clear() }
  if turn.verb is :decline { @complaints.push((now, "declined")) }
  if turn.verb is :found | :old_found {
    if actor == @keeper { @complaints.clear() } else { @complaints.push((now, "found")) }
  }

  if turn.verb is :decline and turn.reason is :missing and @is_cold { @is_missing_from_cold = true }
  if turn.verb is :found | :old_found or @complaints.is_empty() { @is_missing_from_cold = false }

  match turn.verb {
    :move | :found => @is_cold = turn.is_cold
    :scan_late => {
      for second in now - turn.minutes_ago * 60..now { @was_warm[second] = true }
      @warm_seconds = @was_warm.count(is_warm => is_warm)
      @is_cold = false
    }
    :offer => @offer = (new_offer, turn.other)
    :accept => self = ModelParcel { ..self, keeper: actor, is_cold: turn.is_cold, offer: none }
    :cancel | :decline => @offer = none
    :old_found | :hold => {}
    :deliver => @is_delivered = true
    :pass => @held_since = none
    :discard => self = ModelParcel { ..self, is_discarded: true, held_since: none }
    :write_off => @is_written_off = true
  }
}

fn Turn.action(self, number: Int) -> Action {
  storage: Storage = if @is_cold { :cold } else { :warm }
  match @verb {
    :move => :move(storage)
    :scan_late => :scan_late(@minutes_ago)
    :offer => offer_to(@other.name)
    :accept => :accept(number, storage)
    :cancel => :cancel(number)
    :decline if @is_before_holds => :old_decline_before_holds(number, @reason)
    :decline => :decline_as(number, @reason)
    :found if @is_before_holds => :old_find_before_holds(storage)
    :found if @is_before_missing_holds => :old_find_before_missing_holds(storage)
    :found => :find(storage)
    :old_found => :old_find_without_storage
    :hold => :hold(if @reason is :damaged { :damaged } else { :warmed })
    :deliver => :deliver
    :pass => :inspect(:pass)
    :discard => :inspect(:discard)
    :write_off => :write_off
  }
}

fn Turn.natural_actor(self, parcel: ModelParcel) -> Who {
  if @verb is :accept | :decline | :found | :old_found and parcel.offer is some((_, receiver)) {
    receiver
  } else {
    parcel.keeper
  }
}

fn check_loading_order(ledger: Ledger, model: Map<Label, ModelParcel>, keeper: Who) {
  kept = Label.all.filter(label => model[label].is_in_stock_at(keeper))
  fresh = kept
    .filter(label => model[label].warm_seconds <= 600 and model[label].held_since is none)
    .sorted_by(label => (-model[label].warm_seconds, model[label].is_cold))
  var expected = List<Text>()
  for index, label in fresh { expected.push("{index + 1} {label.name}") }
  for label in kept {
    if not fresh.has(label) { expected.push("inspect {label.name}") }
  }

  printed = loading.report(ledger, ledger.station(name(keeper.name)), none)
  expect rows(printed).map(words => "{words[0]} {words[1]}") == expected
}

fn check_discrepancies(ledger: Ledger, model: Map<Label, ModelParcel>, offers: [ModelOffer]) {
  var expected = List<(Int, Text)>()
  for label, parcel in model {
    if parcel.is_discarded or parcel.is_written_off { continue }
    var problems = copy parcel.complaints
    if parcel.warm_seconds > 600 and parcel.keeper is not :lab {
      problems.push((parcel.last_fresh_at, "beyond"))
    }

    if parcel.offer is some((number, _)) {
      offer = offers[number - 1]
      if offer.has_acceptance {
        problems.push((offer.made_at, "left"))
      } else if ledger.now >= offer.made_at + 120 {
        problems.push((offer.made_at, "no"))
      }
    }

    if parcel.held_since is some(since) and parcel.keeper is not :lab {
      problems.push((since, "held,"))
    }

    for (since, first_word) in problems {
      expected.push((since, "{label.name} {parcel.keeper.name} {first_word}"))
    }
  }

  listed = rows(discrepancies.report(ledger, 2, Zone.new_utc())).map(words => {
    since = time.parse(words[0]) else panic("a row starts with a time")
    (Int(since.seconds()), words[1..4].join(" "))
  })

  expect listed == expected.sorted_by(((since, _)) => since)
}

// The words of each line below a report's heading.
fn rows(report: Str) -> List<List<Text>> {
  report.lines()[1..].map(line => line.words().map(word => "{word}"))
}

fn check_story(turns: [Turn]) {
  var ledger = small_dock(), offers = List<ModelOffer>(), now = 0
  var model = Map.of(Label.all, label => (label, ModelParcel {}))
  for turn in turns {
    for _ in 0..turn.pause {
      now += 1
      for label in Label.all {
        is_warm = not model[label].is_cold and not model[label].is_gone()
        model[label].was_warm.push(is_warm)
        if is_warm { model[label].warm_seconds += 1 }
        if model[label].warm_seconds <= 600 { model[label].last_fresh_at = now }
      }
    }

    labels = Set.of([turn.first, turn.second else turn.first])
    actor = turn.impostor else turn.natural_actor(model[turn.first])
    number = if not turn.is_stale and model[turn.first].offer is some((open, _)) { open } else { 1 }
    asked = request(actor.name, turn.action(number), labels.map(label => label.name).join(" "))
    ledger.advance_to(now)
    if labels.all(label => model[label].allows(turn, actor, number, now)) {
      ledger.apply(asked)
      if turn.verb is :offer { offers.push(ModelOffer { made_at: now }) }
      if turn.verb is :accept { offers[number - 1].has_acceptance = true }
      for label in labels { model[label].apply(turn, actor, offers.size, now) }
    } else {
      expect ledger.apply(asked) fails :refused(_)
    }

    for label, expected in model {
      parcel = ledger.parcel(name(label.name))
      expect parcel.latest().keeper.name == name(expected.keeper.name)
      expect parcel.seconds_left(now) == 600 - expected.warm_seconds
      expect parcel.is_held() == (expected.held_since is not none)
    }

    for keeper in Who.all { check_loading_order(ledger, model, keeper) }
    check_discrepancies(ledger, model, offers)
  }
}

test "the ledger allows what the model does, and agrees on keepers, warm time and reports" (
  turns: List<Turn>,
) {
  check_story(turns)
}

// Among all the verbs, few late scans come after enough cold time to make a difference.
test "the model also agrees when parcels are chilled and scanned out late again and again" (
  rounds: List<(Turn, Turn)>,
) {
  check_story(rounds.flat_map(((chilling, scan)) => [
    Turn { ..chilling, verb: :move, first: :a, is_cold: true, impostor: none },
    Turn { ..scan, verb: :scan_late, first: :a, impostor: none },
  ]))
}

// Few stories of any verbs lose a parcel, move it and then find it, so these always do.
test "the model also agrees when a parcel goes missing, whatever comes before it's found" (
  rounds: List<(Turn, Turn, Turn?, Turn)>,
) {
  check_story(rounds.flat_map(((loss, move, other, finding)) => {
    turns = [
      Turn { ..loss, verb: :move },
      Turn { ..loss, verb: :offer, other: :lab },
      Turn { ..loss, verb: :decline, reason: :missing },
      Turn { ..move, verb: if move.is_stale { :scan_late } else { :move } },
      other else Turn { ..move, verb: :move },
    ].map(turn => Turn { ..turn, first: :a, second: none, impostor: none, is_stale: false })

    turns + [Turn { ..finding, verb: :found, first: :a, second: none }]
  }))
}
