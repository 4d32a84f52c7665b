.timer {
  position: relative;
  height: 28px;
  margin-top: 4px;
  font-size: 0.72rem;
}

/* Each stage runs to the end of the strip, and the next one covers the rest of it. */
span {
  position: absolute;
  right: 0;
  padding-top: 3px;
  border-top: 7px solid;
  color: var(--muted-foreground);
}

.reached {
  color: #fbf0dc;
}

.stage-raw { border-color: #3f8fb0 }
.stage-underdone { border-color: #a9cdd6; padding-left: 8px }
.stage-soft { border-color: #f2800d }
.stage-jammy { border-color: #f5ae45 }
.stage-hard { border-color: #f7dc82 }

i {
  position: absolute;
  top: -4px;
  width: 15px;
  height: 15px;
  border: 3px solid #17222a;
  border-radius: 50%;
  background: white;
  translate: -50%;
}

/* On a phone held sideways, the strip is so short that "Raw" runs into the next stage. */
@media (width >= 560px) and (height < 500px) {
  .stage-underdone { padding-left: 13px }
}
