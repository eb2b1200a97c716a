.list li { align-items: center; gap: .75rem }
