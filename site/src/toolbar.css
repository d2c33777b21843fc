.toolbar { display: flex; margin-left: auto }
.title { max-width: 12rem; overflow: hidden; text-overflow: ellipsis; white-space: nowrap }
small { margin-left: auto; padding-left: 1.5rem }
hr + p { padding: 0.25rem 0.5rem; font-size: 0.75rem }
