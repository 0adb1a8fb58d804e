// A cell that has been opened for bids, as it's saved.
import ../share/listing { Listing }

pub data Sale { seller_id: Text, listing: Listing, opened_at: Moment }
