.text { display: inline-block; max-width: min(16rem, 45vw); overflow-wrap: break-word; white-space: normal; }
.text small { display: block; line-height: 1.3; }
.actions { display: inline-flex; }
