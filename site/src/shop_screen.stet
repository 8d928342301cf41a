// A gardener describes their garden, and sees which varieties can be made for it.
import calls
import locale
import ../../share/garden { Fruit, Height, Soil }
import ../../src/account
import ../../src/shop { Offer }
import ./fruit_art { FruitIcon }
import ./garden_picker { HeightPicker, SoilPicker }
import ./layout { Shell }
import ./order_dialog { OrderDialog, waiting, WhyNot }

view ShopScreen(edit soil: Soil = :loam, edit height: Height = :bush) at "/" in Shell {
  // This is none from each pick until its answer. If it were awaited, the last garden's would stay.
  live offers = Server.shop.offers(@height, @soil)
  live last_offers = calls.keep_previous(@offers)
  live is_grower = await Server.account.is_grower()
  var chosen_id: Text? = none

  <title>"Order a tree"</title>
  <header>
    <hgroup>
      <h1>"A fruit tree made for your garden"</h1>
      <p>"Tell us where it will grow, and pick a variety. We'll find the root."</p>
    </hgroup>
  </header>
  <SoilPicker soil={edit @soil}/>
  <HeightPicker height={edit @height}/>
  <section aria-label="Varieties">
    <hgroup>
      <h2>"Which fruit?"</h2>
      <p role="status">
        match @offers {
          none => "{waiting}"
          some(offers) => if not offers.is_empty() { "{how_many(offers)}" }
        }
      </p>
    </hgroup>
    if @offers is some(offers) {
      if offers.is_empty() {
        <div class="empty">
          <p>"The nursery hasn't listed any varieties yet."</p>
          if @is_grower {
            <a class="button primary" href="/stock">"Set up the stock"</a>
          }
        </div>
      }
      <ul class="offers">
        for offer in in_order(offers) {
          <OfferCard offer={offer} on.height={@height = value} on.choose={@chosen_id = offer.id}/>
        }
      </ul>
    } else {
      <div class="room-for-offers"></div>
    }
  </section>

  // The dialog stays open while another height is tried from it.
  if @last_offers.value?.first_where(offer => offer.id == @chosen_id) is some(offer) {
    <OrderDialog
      name={offer.name}
      answer={if @last_offers.is_stale { none } else { offer.answer }}
      on.height={@height = value}
      on.close={@chosen_id = none}
    />
  }
}

fn how_many(offers: [Offer]) -> Text {
  possible = offers.count(offer => offer.answer is :yes(_))
  "{possible} of {offers.size.with_noun("variety", "varieties")} can be made for this garden."
}

// Those that can be made come first. Otherwise they go by fruit, and then by name.
fn in_order(take offers: List<Offer>) -> List<Offer> {
  var sorted = offers
  locale.sort_by(edit sorted, offer => offer.name)
  sorted.sort_by(offer => (offer.answer is :no(_), Int(offer.fruit)))
  sorted
}

view OfferCard(offer: Offer, on.height: Height, on.choose) {
  <li class="card offer" class.unavailable={offer.answer is :no(_)} aria-label="{offer.name} offer">
    <div class="heading">
      <FruitIcon fruit={offer.fruit}/>
      <div><h3>{offer.name}</h3><small class="muted">{offer.fruit.label}</small></div>
    </div>
    <p class="about">{offer.about}</p>
    <div class="answer">
      match offer.answer {
        :yes(proposal) => {
          <p>
            "On {proposal.tree.root else ""}"
            if proposal.tree.bridge is not none { " " <span class="badge warning">"Bridged"</span> }
            if proposal.is_last { " " <span class="badge">"Last one"</span> }
          </p>
          <button aria-label="Choose {offer.name}" on.click={on.choose()}>"Choose"</button>
        }
        :no(refusal) => <WhyNot name={offer.name} refusal={refusal} on.height={on.height(value)}/>
      }
    </div>
  </li>
}
