.text { display: inline-block; max-width: 16rem; overflow-wrap: anywhere; white-space: normal; }
.text small { display: block; line-height: 1.3; }
.actions { display: inline-flex; }
