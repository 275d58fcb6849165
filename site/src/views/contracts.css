.contract p {
  display: flex;
  justify-content: space-between;
  margin: 0 0 0.25rem;
  font-size: 0.875rem;
}

strong { font-weight: 600 }

.gauge {
  display: flex;
  height: 8px;
  overflow: hidden;
  border-radius: 4px;
  background: var(--muted);

  span { transition: width 0.25s }
}

.within { background: var(--primary) }
.excess { background: var(--cut) }
