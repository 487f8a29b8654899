form { max-width: none; }
.delete { margin-inline-end: auto; }
