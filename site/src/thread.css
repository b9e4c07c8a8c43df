.thread { max-width: 44rem }
.message { display: flex; gap: .75rem; align-items: start }
.message p { margin: .15rem 0 0; white-space: pre-wrap }
