// The dialog in which the player chooses a field.
import icons { Icon }
import widgets/dialog
import ./almanac { Entry, Wild }
import ./chapters { chapters }
import ./farm
import ./records { restore }
import ./thumbnail { Thumbnail }
import ./travel

const cards_at_a_time = 12

pub view FieldList(on.close) {
  live won =
    List.filled_by(chapters.size, at => "{at + 1}").count(id => farm.records.of_field(id).is_won)

  <dialog.Dialog class="field-list" aria-label="Fields" on.close={on.close()}>
    <header>
      <h2>"The farm"</h2>
      <span class="aside" id="won">"{@won} of {chapters.size} won"</span>
      <button class="ghost icon" aria-label="Close" on.click={on.close()}>
        <Icon name={icons.x}/>
      </button>
    </header>
    <div class="fields">
      for number in 1..=chapters.size { <ChapterCard number={number} on.choose={on.close()}/> }
    </div>
    <h3>"Wild fields"</h3>
    <p class="aside">"These are made up on the spot, and each has a healthy plan."</p>
    <div class="row">
      <button
        on.click={
          travel.go_to_todays()
          on.close()
        }
      >
        <Icon name={icons.sun}/>"Today's field"
      </button>
      for side in 4..=7 {
        <button
          on.click={
            travel.go_wild(side)
            on.close()
          }
        >
          "{side} × {side}"
        </button>
      }
    </div>
    <BegunWildFields on.choose={on.close()}/>
  </dialog.Dialog>
}

// A card has to grow its field from the seed, so only a few are drawn at a time.
view BegunWildFields(on.choose) {
  var most_cards = cards_at_a_time
  live ids = farm.records.wild_fields()

  // The button is pushed down or goes away, so the focus moves to the first of the new cards.
  fn show_more() {
    if @ids.get(@most_cards) is some(id) { Window.focus("card-{id}") }
    @most_cards += cards_at_a_time
  }

  if not @ids.is_empty() {
    <section id="begun" aria-labelledby="begun-title">
      <h3 id="begun-title">"Your wild fields"</h3>
      <div class="fields">
        for id in @ids[..min(@most_cards, @ids.size)] {
          <WildCard id={id} on.choose={on.choose()}/>
        }
      </div>
      if @ids.size > @most_cards {
        <button class="more" on.click={show_more()}>"Show more"</button>
      }
    </section>
  }
}

view ChapterCard(number: Int, on.choose) {
  entry = almanac.chapter(number) else return

  <FieldCard entry={entry} on.choose={on.choose()}>
    <span class="name">"{number}. {entry.name}"</span>
  </FieldCard>
}

view WildCard(id: Str, on.choose) {
  entry = almanac.find(id) else return
  wild = Wild.from_id(id) else return

  <FieldCard entry={entry} on.choose={on.choose()}>
    <span class="name">{entry.name}</span>
    <span class="details">" {wild.side} × {wild.side}, " <span>{wild.number_or_date()}</span></span>
  </FieldCard>
}

view FieldCard(entry: Entry, children: view(), on.choose) {
  record = farm.records.of_field(entry.id)

  <button
    id="card-{entry.id}"
    class="plain field-card"
    aria-current={entry.id == farm.entry.id}
    on.click={
      travel.go_to(entry.id)
      on.choose()
    }
  >
    <Thumbnail
      plan={restore(record.beds, entry.field)}
      year={:first}
      wet={entry.field.ground.ever_wet()}
    />
    children()
    if record.is_won {
      <span class="medal" class.is-gold={record.is_won_unaided}>
        <Icon name={if record.is_won_unaided { icons.star } else { icons.check }}/>
        <span class="sr-only">
          if record.is_won_unaided { " won without hints" } else { " won" }
        </span>
      </span>
    }
  </button>
}
