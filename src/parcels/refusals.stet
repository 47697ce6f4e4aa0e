// Which station may record which event, and why any other is refused.
part of parcels

pub type Refusal =
  | already_taken_in
  | already_delivered
  | already_discarded
  | already_written_off
  | not_the_keeper
  | not_kept_then
  | not_inspection
  | offered_to_itself
  | found_by_keeper
  | already_offered(Offer)
  | not_on_offer(OfferNumber)
  | already_answered(Step)
  | not_the_receiver(Offer)
  | beyond_allowance
  | held

// Returns why the station may not record this event, if it may not.
pub fn Parcel.refusal(self, station: Station, event: Event, now: Time) -> Refusal? {
  require @latest().at <= now

  // A receiver can always accept a parcel that's sound, and inspection any parcel.
  spec is_sound = @seconds_left(now) >= 0 and not @latest().is_held
  claim if event is :accepted(number, _) and @latest().open_offer is some(offer) {
    (result is none)
      == (offer.number == number
        and offer.receiver == station
        and (is_sound or station.kind is :inspection))
  }

  // Its keeper can always offer a free parcel to inspection, and an unsound one to nobody else.
  spec is_free_to_go = @is_at(station) and @latest().open_offer is none
  claim if event is :offered(offer) {
    (result is none)
      == (is_free_to_go
        and offer.receiver != station
        and (is_sound or offer.receiver.kind is :inspection))
  }

  // Either side can always end an offer, so no parcel is stuck on one.
  claim if event is :canceled(number) {
    (result is none) == (@latest().open_offer?.number == number and @latest().keeper == station)
  }

  claim if event is :declined(number, _, _) {
    (result is none) == (@latest().open_offer == Offer { number, receiver: station })
  }

  claim if event is :moved(_) { (result is none) == @is_at(station) }
  claim if event is :scanned_late(minutes) {
    (result is none) == (@is_at(station) and has_stayed_since(@steps, now - minutes * 60))
  }

  spec is_gone = @is_delivered() or @is_discarded()
  claim if event is :found(_, :before_holds) {
    (result is none) == not (is_gone or @is_written_off() or @is_at(station))
  }

  claim if event is :found(_, :current | :before_missing_holds) {
    (result is none)
      == if @is_at(station) {
        any i in 0..@steps.size { is_unsettled(@steps, i) }
      } else {
        not is_gone
      }
  }

  // Any station can put a parcel on hold, whoever keeps it and whether or not it's on offer.
  claim if event is :put_on_hold(_) { (result is none) == not (is_gone or @is_written_off()) }

  claim if event is :delivered { (result is none) == (is_free_to_go and is_sound) }
  claim if event is :written_off { (result is none) == is_free_to_go }

  // Inspection can end any hold on a free parcel that it keeps, by one verdict or the other.
  spec may_judge = is_free_to_go and station.kind is :inspection
  claim if event is :passed { (result is none) == (may_judge and @seconds_left(now) >= 0) }
  claim if event is :discarded { (result is none) == may_judge }

  if @is_delivered() { return :already_delivered }
  if @is_discarded() { return :already_discarded }
  if @is_written_off() and event is not :found(_, _) { return :already_written_off }

  latest = @latest()
  match event {
    :taken_in => :already_taken_in
    :moved(_) => latest.unless_kept_by(station)
    :scanned_late(minutes) => latest.unless_kept_by(station) else @unless_kept_for(minutes, now)
    :offered(offer) if offer.receiver == station => :offered_to_itself
    :offered(offer) => latest.unless_kept_by(station)
      else latest.unless_free()
      else @unless_fit_for(offer.receiver, now)

    // The parcel is checked again, since it may have run out or been held while it was on offer.
    :accepted(number, _) =>
      @unless_open(number) else latest.unless_offered_to(station) else @unless_fit_for(station, now)
    :canceled(number) => @unless_open(number) else latest.unless_kept_by(station)
    :declined(number, _, _) => @unless_open(number) else latest.unless_offered_to(station)
    :found(_, :current | :before_missing_holds) => @unless_findable_by(station)
    :found(_, :before_holds) => @unless_findable_before_holds_by(station)
    :put_on_hold(_) => none
    :delivered => @unless_sound(now) else latest.unless_kept_by(station) else latest.unless_free()
    :passed => latest.unless_judged_by(station) else @unless_within_allowance(now)
    :discarded => latest.unless_judged_by(station)
    :written_off => latest.unless_kept_by(station) else latest.unless_free()
  }
}

pub fn Parcel.may_go_to(self, receiver: Station, now: Time) -> Bool {
  require @latest().at <= now

  @unless_fit_for(receiver, now) is none
}

fn Step.unless_kept_by(self, station: Station) -> Refusal? {
  if @keeper == station { none } else { :not_the_keeper }
}

fn Parcel.unless_kept_for(self, minutes: MinutesAgo, now: Time) -> Refusal? {
  arrival = @steps.last_where(step => step.event is :taken_in | :accepted(_, _))
    else panic("it was taken in")
  if minutes <= (now - arrival.at) / 60 { none } else { :not_kept_then }
}

fn Step.unless_free(self) -> Refusal? { :already_offered(try @open_offer) }

fn Parcel.unless_open(self, number: OfferNumber) -> Refusal? {
  if @is_on_offer(number) { return none }
  if @answer_to(number) is some(step) { :already_answered(step) } else { :not_on_offer(number) }
}

fn Step.unless_offered_to(self, station: Station) -> Refusal? {
  offer = try @open_offer
  if offer.receiver == station { none } else { :not_the_receiver(offer) }
}

// A keeper can find its own parcel only to end a write-off or to settle a complaint.
fn Parcel.unless_findable_by(self, finder: Station) -> Refusal? {
  if @latest().keeper != finder or @is_written_off() { return none }
  if @complaints().is_empty() { :found_by_keeper } else { none }
}

// A finding from before holds could neither end a write-off nor settle a complaint.
fn Parcel.unless_findable_before_holds_by(self, finder: Station) -> Refusal? {
  if @is_written_off() { return :already_written_off }
  if @latest().keeper == finder { :found_by_keeper } else { none }
}

fn Step.unless_judged_by(self, station: Station) -> Refusal? {
  if station.kind is not :inspection { return :not_inspection }
  @unless_kept_by(station) else @unless_free()
}

fn Parcel.unless_fit_for(self, receiver: Station, now: Time) -> Refusal? {
  require @latest().at <= now

  if receiver.kind is :inspection { none } else { @unless_sound(now) }
}

fn Parcel.unless_sound(self, now: Time) -> Refusal? {
  require @latest().at <= now

  @unless_within_allowance(now) else if @is_held() { :held } else { none }
}

fn Parcel.unless_within_allowance(self, now: Time) -> Refusal? {
  require @latest().at <= now

  if @is_beyond_allowance(now) { :beyond_allowance } else { none }
}

// The claims go by the spec functions below. Keep them independent of the code that they check.

// Nobody took the parcel in or accepted it after this second.
spec fn has_stayed_since(steps: [Step], second: Int) -> Bool {
  every step in steps {
    step.event is not :taken_in | :accepted(_, _) or step.at <= second
  }
}
