.written { font-size: 1.1rem; line-height: 1; }
.marks { max-width: 32rem; }
