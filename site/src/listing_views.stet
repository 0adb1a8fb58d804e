// The pieces of a listing, which a draft and a sale both show.
import icons { Icon }
import ../../share/listing { Listing, Part }
import ./drawings { Drawing }

// `children` is a badge that says what state the cell is in.
pub view ListingHeading(listing: Listing, children: view()) {
  <hgroup>
    <h1>{listing.title}</h1>
    <p class="facts">
      children()
      <span><Icon name={icons.factory}/>{listing.group}</span>
      <span><Icon name={icons.map_pin}/>{listing.location}</span>
    </p>
  </hgroup>
}

pub view Description(listing: Listing) {
  if not listing.description.is_blank() { <p class="description">{listing.description}</p> }
}

pub view PartName(part: Part) {
  <div class="part-name">
    <span class="kind"><Drawing kind={part.kind}/></span>
    <div>
      <strong>{part.name}</strong>
      <small class="muted">
        {part.kind.label}
        if not part.condition.is_blank() { " · {part.condition}" }
      </small>
    </div>
  </div>
}
