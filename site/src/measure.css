.measure { display: flex; flex-wrap: wrap; gap: 1.5rem 3rem; align-items: center }

.verdict { display: grid; flex: 3 1 18rem; gap: 0.5rem }
.verdict p { margin: 0; max-width: 30rem }
.figure { font: 1.4rem/1.1 var(--font-heading) }
.figure b { font-size: 3.5rem; color: var(--primary-text) }

.specimens { display: flex; flex: 2 1 16rem; gap: 1.5rem }
.specimen { flex: 1; max-width: 14rem; color: var(--muted-foreground) }
.specimen.target { color: var(--used) }
.specimen small { display: block; margin-bottom: 0.5rem; font-weight: 600; color: inherit }

.specimen i {
  display: block;
  background-image: linear-gradient(currentColor 50%, transparent 50%);
  opacity: 0.4;
  print-color-adjust: exact;
}

.specimen.target i { opacity: 1 }
