.section-heading { align-items: center; justify-content: space-between }
h3 { margin: 0 }
