.decision { display: flex; flex-wrap: wrap; align-items: center; gap: 0.25rem }
small { display: block }
button { white-space: nowrap }
