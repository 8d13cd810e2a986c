.picture { position: relative; user-select: none }

canvas { display: block; width: 100%; aspect-ratio: 960 / 500 }
.in-field { cursor: ew-resize; touch-action: pan-y }
.in-tray { cursor: grab; touch-action: none }
.in-tray:active { cursor: grabbing }
.in-soil { cursor: ns-resize; touch-action: none }

.hint {
  position: absolute;
  right: 12px;
  bottom: 12px;
  margin: 0;
  padding: 3px 14px;
  border-radius: 20px;
  background: rgb(44 30 16 / 0.76);
  color: #fdf4dd;
  font-style: italic;
  pointer-events: none;
}
