// Says why the last change was refused, and shows the garment that it would have made.
import icons { Icon }
import ../desk
import ../rules/report
import ./shirt { Shirt }

pub view RefusalNotice() {
  if desk.refusal is some(refusal) {
    pair = refusal.pair
    <div class="refusal" role="alert">
      <Shirt body={pair.other} sleeve={pair.one}/>
      <div>
        <strong>{refusal.title}</strong>
        <p>
          "The worst mismatch is {pair.one.name} with {pair.other.name}, at ΔE {pair.distance}. "
          "The tolerance is {refusal.limit}."
        </p>
        <small>{report.difference(pair)}</small>
      </div>
      <button class="ghost icon" aria-label="Close" on.click={desk.dismiss_refusal()}>
        <Icon name={icons.x}/>
      </button>
    </div>
  }
}
