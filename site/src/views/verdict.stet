// What the rival says to the trade on the table, and what that trade would change.
import ../career
import ../rules/club { home_club }
import ../rules/forecast { odds }
import ../rules/league { League, wage_limit }
import ../rules/picks { Pick }
import ../rules/plan { Plan }
import ../rules/trade { Refusal, Trade }
import ../rules/worth { pick_worth }
import ../talks
import ./art { Crest }
import ./cards { OddsChart }
import ./take_back_warning { TakeBackWarning }
import ./terms { Terms }
import ./words { money, ordinal, tenths }

table pitch(plan: Plan) -> Str {
  :win_now => "Make us stronger this season, and we’ll pay in picks or youngsters."
  :grow    => "We want whoever will be good in two seasons. Veterans are for sale."
  :hoard   => "We’re collecting picks. Bring good ones, and any player can go."
}

fn reply(refusal: Refusal?) -> Str {
  match refusal else return "It’s a deal." {
    :one_sided => "Go on. Each of us has to put something in."
    :not_owned => "Something here has changed hands."
    :pledged => "A pledged pick can’t be traded."
    :cannot_protect => "That pick can’t be protected."
    :over_limit(club) if club.is_rival() => "That leaves us over the wage limit."
    :over_limit(_) => "That leaves you over the wage limit."
    :by_rival(:against_plan(_)) => "No. That doesn’t improve our plan."
    :by_rival(:too_cheap(_)) => "It suits our plan, but you’re asking too much."
  }
}

pub view Verdict() {
  live trade = talks.trade
  live plan = career.league.plan(@trade.partner)
  live after = @trade.preview(career.league)
  live refusal = @trade.refusal(career.league)

  <section class="panel part" id="verdict" tabindex="-1" aria-label="The deal">
    <div class="club-name">
      <Crest club={@trade.partner} size={40}/>
      <hgroup><h3>{@trade.partner.title()}</h3><p>"Plan: {@plan.title}"</p></hgroup>
    </div>
    if not career.game.is_window_open {
      <p class="speech">"The window is shut. Call before a season, or at its halfway deadline."</p>
    } else if not talks.can_talk {
      <p class="speech">"One trade is enough for now. Call us in the next window."</p>
    } else {
      <p class="speech" class.agreed={@refusal is none} role="status">
        if talks.is_table_empty { {pitch(@plan)} } else { {reply(@refusal)} }
      </p>
      if talks.is_table_empty {
        <p class="muted">
          "Choose players or picks from each side, and see what the trade would change."
        </p>
      } else {
        <Conditions trade={@trade} after={@after}/>
        <Terms trade={@trade} after={@after}/>
        <TakeBackWarning trade={@trade}/>
        <Buttons is_agreed={@refusal is none}/>
        <Consequences trade={@trade} after={@after}/>
      }
    }
  </section>
}

view Buttons(is_agreed: Bool) {
  <div class="row">
    <button class="primary" disabled={not is_agreed} on.click={talks.shake_hands()}>
      "Make the trade"
    </button>
    <button on.click={talks.haggle()}>"Haggle for me"</button>
    <button class="ghost" on.click={talks.clear()}>"Clear"</button>
  </div>
  if talks.is_haggled_out {
    <p role="status">
      if is_agreed {
        "Haggling found nothing better."
      } else {
        "No small addition makes this work. Try other players, or another rival."
      }
    </p>
  }
}

view Consequences(trade: Trade, after: League) {
  <h4>"Your strength"</h4>
  <dl class="strengths">
    for ahead in 0..3 {
      was = career.league.strength(home_club, seasons_ahead: ahead)
      now = after.strength(home_club, seasons_ahead: ahead)
      <div>
        <dt>"Year {after.year + ahead}"</dt>
        <dd class.good={now > was} class.bad={now < was}>"{tenths(was)} → {tenths(now)}"</dd>
      </div>
    }
  </dl>
  for pick in after.picks.held_by(home_club, after.year) key pick {
    has_moved = odds(career.league, pick).position() != odds(after, pick).position()
    is_new_backup = trade.terms.any((sold, _) => sold.backup() == pick)
    if has_moved or is_new_backup or trade.gets.has(:pick(pick)) {
      <PickShift pick={pick} after={after}/>
    }
  }
}

fn score_text(plan: Plan, score: Int) -> Text {
  if plan == :hoard { "{score}" } else { tenths(score) }
}

view Conditions(trade: Trade, after: League) {
  live plan = career.league.plan(trade.partner)
  live was = @plan.score(career.league, trade.partner)
  live now = @plan.score(after, trade.partner)
  live received = @plan.price(after, trade.gives)
  live paid = @plan.price(after, trade.gets)

  <ul class="bare conditions">
    <Condition
      is_met={@now > @was}
      label={@plan.goal}
      figure="{score_text(@plan, @was)} → {score_text(@plan, @now)}"
    />
    <Condition
      is_met={@received >= @paid}
      label="At their prices"
      figure="get {@received}, give {@paid}"
    />
    <WageCondition label="Their wages" payroll={after.payroll(trade.partner)}/>
    <WageCondition label="Your wages" payroll={after.payroll(home_club)}/>
  </ul>
  if trade.only_lifts_kept_picks(career.league) {
    <p class="muted">"They get no pick, but this makes the picks they keep worth more."</p>
  }
}

view WageCondition(label: Str, payroll: Int) {
  <Condition
    is_met={payroll <= wage_limit}
    label={label}
    figure="{money(payroll)} of {money(wage_limit)}"
  />
}

view Condition(is_met: Bool, label: Str, figure: Str) {
  <li class.unmet={not is_met}>
    <span class="mark" role="img" aria-label={if is_met { "Met" } else { "Not met" }}>
      if is_met { "✓" } else { "✕" }
    </span>
    <span>{label}</span>
    <b>{figure}</b>
  </li>
}

// How the trade itself moves a pick that the manager would hold after it.
view PickShift(pick: Pick, after: League) {
  live was = odds(career.league, pick)
  live now = odds(after, pick)

  <div class="shift">
    <span>
      <strong>{pick.title()}</strong>
      <small
        class.bad={@now.position() > @was.position()}
        class.good={@now.position() < @was.position()}
      >
        "About {ordinal(@was.position())} → {ordinal(@now.position())} · "
        "worth {pick_worth(career.league, pick)} → {pick_worth(after, pick)}"
      </small>
    </span>
    <OddsChart odds={@was} club={pick.origin} width={56}/>
    <i aria-hidden="true">"→"</i>
    <OddsChart odds={@now} club={pick.origin} width={56}/>
  </div>
}
