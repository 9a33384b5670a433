# Villa Listings for Portals

An HTTP service that turns one confirmed villa description into an edition for each rental portal, without overstating what the house offers.
