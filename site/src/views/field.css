.entry { display: grid; gap: 0.1rem }

label { display: flex; gap: 0.5rem; align-items: center; justify-content: space-between }
.input { flex: none; width: 7.6rem; gap: 0.3rem; font-weight: 400; white-space: nowrap }
.input input { min-width: 0; width: 100%; text-align: end; font-weight: 600 }
label small { display: block; font-weight: 400; font-size: 0.75rem }

.ties { display: flex; flex-wrap: wrap; gap: 0 0.75rem; min-height: 1.25rem; margin-block: -0.3rem 0.2rem }
