.what-if { display: grid }
label { min-height: 2rem; cursor: pointer }

p {
  margin-top: 0.3rem;
  padding: 0.5rem 0.75rem;
  border: 1px dashed var(--chalk);
  border-radius: 0.6rem;
  color: var(--chalk);
}
