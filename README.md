# Phone Offer Fine Print

An HTTP service that prices mobile phone offers, and publishes them with the fine print that they need.
