.night {
  --quay: 2.7rem;
  overflow: hidden;
  color: #eef1f8;
  background:
    linear-gradient(#0b1326, #0b1326) bottom / 100% var(--quay) no-repeat,
    radial-gradient(circle at 88% 3.8rem, #fdf3d4 1.1rem, #fdf3d422 1.17rem, transparent 3.8rem),
    radial-gradient(1px 1px at 23px 31px, #fff7 99%, transparent) 0 0 / 197px 113px,
    radial-gradient(1px 1px at 91px 67px, #fff3 99%, transparent) 0 0 / 131px 89px,
    linear-gradient(var(--night), #2f4370);
}

hgroup { padding-top: 1rem }
h1 { color: inherit; font-size: clamp(1.7rem, 4vw, 2.7rem); font-weight: 500; line-height: 1.1 }
h1 em { color: var(--lamp); white-space: nowrap }
hgroup p { margin-top: 0.4rem; color: #c3cce2; font-size: 1.05rem }

/* It keeps its height while it's empty, so that the topics don't move under the pointer. */
.legend { display: flex; flex-wrap: wrap; gap: 0 1rem; min-height: 1.5rem; margin-top: 0.5rem; font-size: 0.9rem }
.legend a { display: flex; align-items: center; gap: 0.35rem; color: inherit; text-decoration-color: #fff5 }
.legend a::before { content: ""; width: 0.65rem; height: 0.85rem; border-radius: 0.4rem 0.4rem 0 0 }
.legend [data-group="kept"]::before { background: var(--lamp); box-shadow: 0 0 6px #ffb84d }
.legend [data-group="unknown"]::before { background: #9aa5bd }
.legend [data-group="rejected"]::before { background: #0b1326; box-shadow: 0 0 0 1px #7b86a3 }

ul { display: flex; align-items: end; justify-content: center; gap: 0.7%; min-height: calc(var(--quay) + 1rem); margin: 0; padding: 0; list-style: none }
li { flex-basis: 0; min-width: 0 }

button { display: block; width: 100%; min-width: 0; padding: 0; background: none; color: #98a5c4; white-space: normal }
button:hover, [data-group="kept"] button { color: var(--lamp) }
button:focus-visible { outline-color: var(--lamp); outline-offset: -2px }

.name {
  display: -webkit-box;
  -webkit-box-orient: vertical;
  -webkit-line-clamp: 2;
  height: 2.3em;
  margin-block: 0.35rem calc(var(--quay) - 0.35rem - 2.3em);
  overflow: hidden;
  text-overflow: ellipsis;
  font-size: 0.78rem;
  line-height: 1.15;
  text-align: center;
  transition: color 0.5s;
}

@media (width < 56rem) {
  .night { --quay: 0.6rem; background-size: 100% var(--quay), 0 0, 197px 113px, 131px 89px, auto }
  .name { height: var(--quay); margin: 0; visibility: hidden }
}
