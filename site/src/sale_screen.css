.columns > .past-bids { flex-basis: 30rem }
