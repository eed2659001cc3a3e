"""Values that the scripts put in their purchases."""
ADDRESS = {"recipient": "Ann Lee", "line1": "1 Elm St", "city": "Leeds", "country": "GB"}
WIDE = "\U0001f381"  # It takes four bytes.
