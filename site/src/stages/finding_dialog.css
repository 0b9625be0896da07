hgroup { overflow-wrap: anywhere; }
footer { flex-wrap: wrap; }
