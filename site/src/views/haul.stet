// One club's side of a past trade, and what came of it.
import ../career
import ../rules/club { Club }
import ../rules/history { Deal }
import ../rules/lineage { PickStory, Spell, threads }
import ./art { Crest, Portrait, Trophy }
import ./words { ordinal }

pub view Haul(deal: Deal, club: Club, is_nested: Bool = false) {
  live found = threads(career.game, deal, club)
  live onward = @found.filter_map(thread => thread.next_deal())

  <ul class="bare haul">
    for index, thread in @found key index {
      <li>
        if thread.pick is some(story) { <PickNote story={story}/> }
        if thread.backup is some(story) { <PickNote story={story}/> }
        if thread.spell is some(spell) { <SpellNote spell={spell} club={club}/> }
      </li>
    }
    for next in career.game.deals if @onward.has(next.number) {
      <Onward deal={next} source={deal.number} club={club} is_first={not is_nested}/>
    }
  </ul>
}

// A chain of trades can run for decades, so only its first link starts open, or is indented. The
// rest say which trade they came from.
view Onward(deal: Deal, source: Int, club: Club, is_first: Bool) {
  var is_open = is_first

  <li class="onward">
    if not is_first {
      <small class="source">"Following on from trade {source}"</small>
    }
    <button class="plain" aria-expanded={@is_open} on.click={@is_open = not @is_open}>
      "Then trade {deal.number} brought"
    </button>
    if @is_open { <Haul deal={deal} club={club} is_nested={true}/> }
  </li>
}

view PickNote(story: PickStory) {
  live has_left = story.traded_in is not none or story.paid_to is not none

  <div class="note pick">
    <Crest club={story.pick.origin} size={26}/>
    <div>
      <strong>{story.pick.title()}</strong>
      <small>
        if story.forecast is some(looked) { "Looked {ordinal(looked)}, " } else { "The backup, " }
        if story.selection is some(used) {
          position = used.turn.position
          expected = story.forecast else position
          <b class.good={position < expected} class.bad={position > expected}>
            "landed {ordinal(position)}"
          </b>
        } else {
          "not yet used"
        }
      </small>
      if story.protection is some(protection) {
        <small>
          {protection.title}
          if story.outcome == :lapsed { ", until {story.pick.origin.town} had it again" }
        </small>
      }
      if story.traded_in is some(number) { <small>"Sent on in trade {number}"</small> }
      if story.paid_to is some(club) { <small>"Went to {club.town} as a backup"</small> }
      if story.outcome == :went_back {
        <small>"Went back to {story.pick.origin.town}"</small>
      } else if @has_left and story.selection is some(used) {
        <small>"{used.turn.club.town} took {used.prospect.name}"</small>
      }
    </div>
  </div>
}

fn ending_text(spell: Spell) -> Text {
  match spell.ending {
    :kept => "Still there, rated {spell.last.rating} at {spell.last.age}"
    :traded(number) => "Sent on in trade {number}"
    :left(:retired, year) => "Retired after Year {year}"
    :left(:released, year) => "Released in Year {year}"
  }
}

view SpellNote(spell: Spell, club: Club) {
  <div class="note">
    <Portrait club={club} look={spell.first.id}/>
    <div>
      <strong>{spell.first.name}</strong>
      <small>
        "{spell.first.role.title} · {spell.wins().with_noun("win", "wins")}, best rating {spell.best_rating()}"
      </small>
      <small>{ending_text(spell)}</small>
      if spell.titles() > 0 {
        <small class="titles">
          <Trophy size={15}/>{spell.titles().with_noun("title", "titles")}
        </small>
      }
    </div>
  </div>
}
