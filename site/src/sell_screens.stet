// Listing an item, and editing a listing.
import editing { Draft }
import icons { Icon }
import router
import widgets/toasts
import ../../share/catalog { Category, Condition, Details }
import ../../share/pricing
import ../../src/account
import ../../src/selling { Terms }
import ./layout { Layout }
import ./meeting { Meeting }
import ./parts { dollars, Field, PriceField }

view SellScreen() at "/sell" in Layout {
  live name = await Server.account.my_name()
  var draft = Draft<Terms>.blank()

  <title>"Sell an item"</title>
  <hgroup>
    <h1>"Sell an item"</h1>
    <p>"It will be listed under the name {@name}. You can add photos next."</p>
  </hgroup>
  <form
    class="two-panes"
    edits={edit @draft}
    key="new"
    on.submit={
      id = await Server.selling.create(form)
      toasts.show("Your item is on the board.", kind: :success)
      router.replace("/listings/{id}")
    }
  >
    <DetailsFields details={edit @draft.details}/>
    <PriceFields terms={edit @draft}>
      <button class="primary">"Put it on the board"</button>
    </PriceFields>
  </form>
}

view EditScreen(id: Text) at "/listings/{id}/edit" in Layout {
  live saved = await Server.selling.terms_of(id)
  var draft = Draft.of(@saved)

  <title>"Edit your listing"</title>
  <hgroup>
    <h1>"Edit your listing"</h1>
    <p>"Buyers aren't told if you change your lowest price, and don't get their tries back."</p>
  </hgroup>
  <form
    class="two-panes"
    edits={edit @draft}
    key={id}
    on.submit={
      await Server.selling.update(id, form)
      router.push("/listings/{id}")
    }
  >
    <DetailsFields details={edit @draft.details}/>
    <PriceFields terms={edit @draft}>
      <button class="primary">"Save"</button>
      <button type="button" on.click={router.push("/listings/{id}")}>"Cancel"</button>
    </PriceFields>
  </form>
}

view DetailsFields(edit details: Draft<Details>) {
  <div class="card stack">
    <h2>"The item"</h2>
    <Field label="Title" value={edit @details.title} required/>
    <div class="pair">
      <label>
        "Category"
        <select value={edit @details.category}>
          for category in Category.all { <option value={category.name}>{category.label}</option> }
        </select>
      </label>
      <label>
        "Condition"
        <select value={edit @details.condition}>
          for condition in Condition.all {
            <option value={condition.name}>{condition.label}</option>
          }
        </select>
      </label>
    </div>
    <label>
      "Description"
      <textarea
        class="tall"
        placeholder="Its size, its age and any marks"
        value={edit @details.description}
      ></textarea>
    </label>
    <Field
      label="Pickup area"
      placeholder="A neighborhood, not your address"
      value={edit @details.area}
      required
    />
  </div>
}

// `children` has the form's buttons.
view PriceFields(edit terms: Draft<Terms>, children: view()) {
  <div class="card stack">
    <h2>"Your prices"</h2>
    <div class="pair">
      <PriceField
        label="Asking price"
        hint="Everyone sees this."
        value={edit @terms.details.asking}
      />
      <PriceField
        label="Lowest price"
        hint="This is hidden."
        value={edit @terms.lowest}
        data-never-store=""
      />
    </div>
    if @terms.lowest.value() is some(lowest)
        and @terms.details.asking.value() is some(asking)
        and pricing.settle(lowest, asking) is some(best) {
      <div class="well stack">
        if best == lowest {
          <p>"You'll get {dollars(lowest)}."</p>
        } else {
          <p>
            "You'll get from {dollars(lowest)} to {dollars(best)}. If someone offers your asking price:"
          </p>
          <Meeting lowest={lowest} price={best} offer={asking}/>
        }
      </div>
    }
    <p class="aside">
      <Icon name={icons.lock}/>
      "The first offer to reach your lowest price buys the item, without asking you. Only that buyer learns your lowest price and your contact details."
    </p>
    <div class="row">children()</div>
  </div>
}
