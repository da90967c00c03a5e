// The dialog in which the player chooses a field.
import icons { Icon }
import widgets/dialog
import ./almanac
import ./chapters { chapters }
import ./farm
import ./records { restore }
import ./thumbnail { Thumbnail }
import ./travel

pub view FieldList(on.close) {
  live won =
    List.filled_by(chapters.size, at => "{at + 1}").count(id => farm.records.of_field(id).is_won)

  <dialog.Dialog class="field-list" aria-label="Fields" on.close={on.close()}>
    <header>
      <h2>"The farm"</h2>
      <span class="aside" id="won">"{@won} of {chapters.size} won"</span>
      <button class="ghost icon" aria-label="Close" on.click={on.close()}>
        <Icon name={icons.x}/>
      </button>
    </header>
    <div class="fields">
      for number in 1..=chapters.size { <FieldCard number={number} on.choose={on.close()}/> }
    </div>
    <h3>"Wild fields"</h3>
    <p class="aside">"These are made up on the spot, and each has a healthy plan."</p>
    <div class="row">
      <button
        on.click={
          travel.go_to_todays()
          on.close()
        }
      >
        <Icon name={icons.sun}/>"Today's field"
      </button>
      for side in 4..=7 {
        <button
          on.click={
            travel.go_wild(side)
            on.close()
          }
        >
          "{side} × {side}"
        </button>
      }
    </div>
  </dialog.Dialog>
}

view FieldCard(number: Int, on.choose) {
  entry = almanac.chapter(number) else return
  record = farm.records.of_field(entry.id)

  <button
    class="plain field-card"
    aria-current={entry.id == farm.entry.id}
    on.click={
      travel.go_to(entry.id)
      on.choose()
    }
  >
    <Thumbnail
      plan={restore(record.beds, entry.field)}
      year={:first}
      wet={entry.field.ground.ever_wet()}
    />
    <span class="name">"{number}. {entry.name}"</span>
    if record.is_won {
      <span class="medal" class.is-gold={record.is_won_unaided}>
        <Icon name={if record.is_won_unaided { icons.star } else { icons.check }}/>
        <span class="sr-only">
          if record.is_won_unaided { " won without hints" } else { " won" }
        </span>
      </span>
    }
  </button>
}
